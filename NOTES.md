# Notes

## Open questions
- Should someone be able to join, or be invited, with an Icelandic letter before the @, as in stjóri@example.is? Such an account can sign in, but Chromium doesn't send those two forms with such an address, and mail to it needs a relay that offers SMTPUTF8.

## Rules that must always hold
**Sizes**
- Every size that I'm offered uses a whole number of pattern repeats.
- I'm offered the nearest such size below my wish and the nearest above it, at my own knitter's gauge. My wish is my chest plus the looseness that I want.
- Every plan's yoke is a whole number of repeats, and its sleeve is never narrower than my arm.
- I can only approve a size that's on offer, and only as I saw it.
- Each sweater's sizes come from its own measurements, even when its gauge was entered on another.

**Gauge**
- My sizes come from a gauge that my knitter entered for the pattern that I now have, unless they were saved by a release that kept the gauge through a change of pattern.
- A change of pattern touches no other sweater's gauge or approval.
- My gauge only goes to commissions that are assigned to me, in the pattern that I swatched.
- My gauge only goes to my other sweaters when I've ticked the box for that save.

**Approval**
- A change of gauge or pattern cancels my approval. So does a change of knitter, or adding, changing or removing a measurement, even if no stitch count changes.
- Approving a size approves its plan, and my knitter knits from exactly the plan that I approved.
- Nobody but me can approve my size, and knitting never starts without my approval.
- Nothing can be changed once knitting starts. The sweater only moves forward, one stage at a time.
- Disabling or enabling my knitter never changes my order, her gauge, my approval or the stage.

**Privacy**
- My measurements are seen only by me and by the knitter who is assigned to me now. That goes for the sizes too, which would give them away, and for what we write to each other.
- Nobody learns my upper arm, wrist, lengths or plan who can't see my chest measurement.
- Once my commission is canceled, I alone see its measurements, sizes, plans and messages.
- Nobody becomes a knitter unless an admin makes her one.
- Whenever someone else gives my sweater to a knitter, I'm mailed, even if staff have disabled my account. Like any mail, that's tried for three days.
- A knitter who has one of my sweaters sees nothing of my others.
- No measurement, size, plan or message is kept on the device, where the next person could read it.

**Who may do what**

| Who | Sees | Does |
|-|-|-|
| A visitor | The welcome screen | Joins, as a customer |
| A customer, which is anyone with an account | The patterns, and all of their own commissions | Orders a sweater. Until knitting starts, changes or cancels it, and approves a size or takes that back. Writes to their knitter |
| A knitter | All of each commission that's assigned to her, unless it's canceled | Enters her gauge, or hands the commission back, until knitting starts. Starts it and moves it on. Writes to her customer |
| A coordinator | Every commission's customer, pattern, colors, knitter, status and dates, and everyone's name and email address | Assigns knitters, declines an order that has none, adds and retires patterns, invites customers, and disables or enables customers and knitters |
| An admin | The same as a coordinator | The same, invites knitters and staff, and gives out roles |

## Other rules
- Sizes are counted round the chest.
- An order may also give an upper arm (12 to 80 cm round), a wrist (8 to 35), a sleeve length (10 to 90) and a body length (10 to 110), each entered like the chest. Both lengths end at the underarm. It gives all four or none, and emptying all four fields removes them.
- While an order is placed or changed, a wrist that's wider than the upper arm gets a warning beside it, which doesn't stop the order. It reads both figures as the order does, even if they're pasted or in other digits. Equal ones get none, and nor do closely spaced increases.
- With those four, each size has a plan, at the knitter's gauge:
  - The usual underarm is 8% of the body's stitches, to the nearest stitch. A plan's is that or a stitch either side of it, but never 0.
  - The yoke is the body plus two sleeves, less four underarms.
  - The sleeve has the fewest stitches that make the yoke whole repeats, are as wide as the upper arm plus half the looseness, and are twice the underarm's. If several underarms would do, it's the usual one, or else the smaller.
  - The cuff is the fewest stitches that reach round the wrist plus 4 cm and leave an even number to increase, or the sleeve's if that's fewer.
  - Increases come in pairs, spaced by the sleeve length over one more than the number of pairs. With none, the sleeve is straight.
- With each size, the customer sees its sleeve's width, how much wider than the arm that is, both lengths and the yoke's repeats, which the ring draws. The knitter sees the whole plan, and the sleeve's width and the yoke's repeats for a gauge that she hasn't saved. Her screen begins with the part of the plan that she's knitting, or the body until she casts on.
- Without those four there's no plan. The ring then says that it counts the chest, and both are told that sleeves and length are for them to agree.
- A size that's smaller than the chest is offered, with a warning.
- If a wish is exactly a whole number of repeats, that one size is offered.
- Sizes and plans are worked out exactly, and shown to the nearest millimeter, a half going up.
- A chest is from 40 to 200 cm, a looseness from 0 to 40 cm, and a gauge from 8 to 40 stitches, each to one decimal place, written with a point or a comma. A repeat is from 2 to 24 stitches.
- A change of colors, or of who it's for, leaves the approval alone.
- A change of pattern removes the gauge, and changing back doesn't restore it. The knitter stays, and is asked for a swatch of the new pattern. Other changes to the order keep the gauge.
- If there's a gauge, the order form warns that a new pattern needs a new swatch, and calls the sizes under the other patterns estimates.
- A gauge is refused, ticked or not, if the sweater no longer has the pattern that her form showed. When her open form learns of a new pattern, it empties the field and says why.
- A measurement, a gauge or a message that's half entered can't come back after a reload, so the page asks before it's left.
- The stages are body, sleeves, yoke, washing and finished.
- A started sweater can't be canceled or given to another knitter, even if its own can't finish. It stays at its stage, and the customer orders again.
- Nobody knits their own commission.
- Only an admin can send a knitter's invitation again, or turn it into a customer's. A coordinator can withdraw it.
- A gauge belongs to one knitter. A commission that she's given begins with none.
- A knitter can tick a box to share the gauge that she saves with her other sweaters in that pattern:
  - Those are the ones that she hasn't started, and that aren't canceled, whatever their customers or colors. The box is only there if she has one. The pattern is that very one, even if it's retired, and not another with its name or repeat.
  - Each takes it as if she had entered it there, even if its size is approved. So it loses any approval, and her form warns of that. One that already has that gauge is left alone. The others take it even if this sweater had it already.
  - She's told how many others took it, even if none did. It's one change toward her daily limit.
  - If it's refused for this sweater, none takes it. It's also refused if this sweater's gauge has changed since she saw it.
  - The box is unticked whenever she comes to the screen, even by Back. Its tick goes after each save, when her form learns of a new pattern, and whenever the box does. Once a tick has gone, only she can put it back.
- A pattern's chart never changes. A retired pattern can't be chosen, but commissions that have it keep it.
- Each commission has a journal of what has happened and what its two people have written. They can write at any stage, unless it's canceled, and a new knitter can read all of it.
- A time in the journal or on the desk says how long ago it was, and its date and time of day in the reader's own zone.
- A canceled commission stays on its knitter's list, with only its customer, who it was for, its pattern and its colors. The mail about it leads to that list. A finished one stays with her whole, for repairs.
- The customer and the knitter are mailed about each step that someone else takes. A mail has no measurement, size, stitch count or message in it. Messages that follow one another within an hour make one mail. Someone who is disabled isn't mailed, except that a customer always hears of a new knitter.
- A mail is tried for three days, and then given up. One that's delayed can arrive after a later one, so it's the sweater's screen that says how things stand.
- A knitter who is given another role keeps the commissions that she has, and gets no more. One who is disabled can't sign in. The desk points out both.
- The desk's search finds a row by whatever it shows under Customer, Sweater, Status or Knitter. It also finds one by its dates, and by "Being knitted" at any stage before it's finished.
- To staff, a commission that's still being planned needs a knitter while its own is disabled, and isn't counted as being planned. That goes for the desk's totals, its rows, its filter and the number beside its link.
- While a knitter is disabled, whatever her role, each of her commissions that isn't finished or canceled tells its customer that she's no longer working on it, in their list and on its screen. One that hasn't been started says that another knitter will be found, and can still be changed, approved or canceled. One that has says that it's stopped, and links to a new order in the same pattern and colors.
- Disabling a knitter mails her customers, once for each such commission. Nobody is mailed if she was already disabled, or when she's enabled or given another role.
- Anyone may join, as a customer.
- Every account can sign in and get a reset link from the page, with its address typed as it was given. If its domain was saved in ASCII, as Chromium saves prjónafélag.is as xn--prjnaflag-g4a0i.is, either spelling works. If each spelling has an account, the password says which one signs in, and each gets a reset link. If their passwords are the same too, it's the one that's spelled as typed.
- In a day, which ends at midnight in Iceland, a customer or a knitter can place 50 orders, write 200 messages and make 300 other changes. Staff have no limit, and a restart begins the count again.
- A new server starts with six patterns. No two on offer have the same name. Case, extra spaces and characters that don't show make no difference to a name, so one with nothing that shows is blank.
