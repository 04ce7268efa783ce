@media (min-width: 56rem) {
  .with-aside > aside { position: sticky; top: 4.5rem }
}
