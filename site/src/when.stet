// When something happened.
import locale
import widgets/relative_time { RelativeTime }

// RelativeTime alone only shows the date and the time of day under a mouse.
pub view When(at: Moment) {
  <span class="when">
    <RelativeTime at={at} is_past={true}/>
    " "
    <span class="exact muted">{locale.date_time(at)}</span>
  </span>
}
