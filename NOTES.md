# Notes

## Rules that must always hold
**Sizes**
- Every size that I'm offered uses a whole number of pattern repeats, counted round the chest.
- I'm offered the nearest such size below my wish and the nearest above it, at my own knitter's gauge. My wish is this sweater's own chest plus the looseness that I want, wherever its gauge was entered.
- Every plan's yoke is a whole number of repeats, and its sleeve is never narrower than my arm.

**Gauge**
- My sizes come from a gauge that my present knitter entered for the pattern that I now have, unless an earlier release kept a gauge through a change of pattern. So a change of knitter or pattern removes the gauge, and changing back doesn't restore it. It touches no other sweater's gauge or approval.
- My gauge only goes to commissions that are assigned to me, in the pattern that I swatched. It only goes to my other sweaters when I've ticked the box for that save.

**Approval**
- Nobody but me can approve my size. I can only approve one that's on offer, and only as I saw it.
- A change of gauge, pattern or knitter cancels my approval. So does adding, changing or removing a measurement, even if no stitch count changes. A change of colors, or of who it's for, doesn't.
- Knitting never starts without my approval. Approving a size approves its plan, and my knitter knits from exactly that plan.
- Nothing can be changed once knitting starts, so the sweater can't be canceled or given to another knitter. It only moves forward, one stage at a time.
- Disabling or enabling my knitter never changes my order, her gauge, my approval or the stage.

**Privacy**
- My measurements, sizes, plans and messages are seen only by me and by the knitter who is assigned to me now. Once my commission is canceled, I alone see them.
- None of those, and no stitch count, is ever put in a mail or kept on the device, where the next person could read it.
- A knitter who has one of my sweaters sees nothing of my others.
- Nobody becomes a knitter unless an admin makes her one.
- Whenever someone else gives my sweater to a knitter, I'm mailed, even if staff have disabled my account. README.md gives the limits on mail.

**Who may do what**

| Who | Sees | Does |
|-|-|-|
| A visitor | The welcome screen | Joins, as a customer |
| A customer, which is anyone with an account | The patterns, and all of their own commissions | Orders a sweater. Until knitting starts, changes or cancels it, and approves a size or takes that back. Writes to their knitter |
| A knitter | All of each commission that's assigned to her, even once it's finished, unless it's canceled | Enters her gauge, or hands the commission back, until knitting starts. Starts it and moves it on. Writes to her customer |
| A coordinator | Every commission's customer, pattern, colors, knitter, status and dates, and everyone's name and email address | Assigns knitters, declines an order that has none, adds and retires patterns, invites customers, and disables or enables customers and knitters |
| An admin | The same as a coordinator | The same, invites knitters and staff, and gives out roles |

## Other rules
**Ordering**
- A chest is from 40 to 200 cm, a looseness from 0 to 40 cm, and a gauge from 8 to 40 stitches. Each is entered to one decimal place, with a point or a comma.
- An order may also give an upper arm (12 to 80 cm round), a wrist (8 to 35), a sleeve length (10 to 90) and a body length (10 to 110), each entered like the chest. Both lengths end at the underarm. It gives all four or none, and emptying all four fields removes them.
- While an order is placed or changed, a wrist that's wider than the upper arm gets a warning beside it, which doesn't stop the order. It reads both figures as the order does, even if they're pasted or in other digits.
- Who a sweater is for can have 40 characters, a message 2,000, a pattern's name 40 and its description 200.
- A measurement, a gauge or a message that's half entered can't come back after a reload, so the page asks before it's left.

**Sizes and plans**
- If a wish is exactly a whole number of repeats, that one size is offered. A size that's smaller than the chest is offered with a warning.
- Sizes and plans are worked out exactly, and shown to the nearest millimeter, a half going up.
- With the four measurements, each size has a plan, at the knitter's gauge:
  - The usual underarm is 8% of the body's stitches, to the nearest stitch. A plan's is that or a stitch either side of it, but never 0.
  - The yoke is the body plus two sleeves, less four underarms.
  - The sleeve has the fewest stitches that make the yoke whole repeats, are as wide as the upper arm plus half the looseness, and are twice the underarm's. If several underarms would do, it's the usual one, or else the smaller.
  - The cuff is the fewest stitches that reach round the wrist plus 4 cm and leave an even number to increase, or the sleeve's if that's fewer.
  - Increases come in pairs, spaced by the sleeve length over one more than the number of pairs. With none, the sleeve is straight.
- With each size, the customer sees its sleeve's width, how much wider than the arm that is, both lengths and the yoke's repeats, which the ring draws. The knitter sees the whole plan, and the sleeve's width and the yoke's repeats for a gauge that she hasn't saved. Her screen begins with the part of the plan that she's knitting, or the body until she casts on.
- Without the four there's no plan. The ring then says that it counts the chest, and both are told that sleeves and length are for them to agree.

**A change of pattern**
- A new pattern is the only change to an order that removes the gauge. If there's one, the order form warns of that, and calls the sizes under the other patterns estimates. The knitter stays, and is asked for a new swatch. Her open form empties its field and says why, and a gauge that she entered for the old pattern is refused, whether or not she shares it.

**Sharing a gauge**
- A knitter can tick a box to give the gauge that she saves to her other sweaters in that pattern. Those are the ones that she hasn't started and that aren't canceled, whatever their customers or colors. The pattern is that very one, even if it's retired, and not another with its name or repeat. The box is only there if she has such a sweater.
- Each takes the gauge as if she had entered it there, so it loses any approval, and her form warns of that. One that already has that gauge is left alone. The others take it even if this sweater had it already. She's told how many did, even if none.
- If it's refused for this sweater, none takes it. It's also refused if this sweater's gauge has changed since she saw it.
- The box is unticked whenever she comes to the screen, even by Back. Its tick goes after each save, when her form learns of a new pattern, and whenever the box does. Once a tick has gone, only she can put it back.

**Knitting and the journal**
- Nobody knits their own commission.
- The stages are body, sleeves, yoke, washing and finished.
- Each commission has a journal of what has happened and what its two people have written. They can write at any stage, unless it's canceled, and a new knitter can read all of it.
- A time in the journal or on the desk says how long ago it was, and its date and time of day in the reader's own zone.
- A canceled commission stays on its knitter's list, with only its customer, who it was for, its pattern and its colors.

**An absent knitter**
- A commission that isn't finished or canceled has *lost its knitter* while she's disabled or has another role, and the desk says "Has left" beside her name. She gets no more commissions. With another role, she can still knit those that she has.
- Such a commission is also *stalled* while she's disabled, whatever her role, since she can't sign in. Its customer's list and its screen say that she's no longer working on it.
  - If it hasn't been started, it says that another knitter will be found, and can still be changed, approved or canceled. It needs a knitter, and isn't being planned, in the desk's totals, its rows, its filter and the number beside its link.
  - If it has been started, it stays at its stage and says that it's stopped. It links to a new order in the same pattern and colors.

**Mail**
- The customer and the knitter are mailed about each step that someone else takes. Someone who is disabled isn't, except that a customer always hears of a new knitter. Messages that each follow the last within an hour make one mail. A knitter's mail about a canceled commission leads to her list.
- Disabling a knitter mails her customers, once for each commission that it stalls. Nobody is mailed if she was already disabled, or when she's enabled or given another role.

**The desk and the pattern book**
- The desk's search finds a row by whatever it shows under Customer, Sweater, Status or Knitter. It also finds one by its dates, and by "Being knitted" at any stage before it's finished.
- A new server starts with six patterns. A repeat is from 2 to 24 stitches, and a pattern's chart never changes. A retired pattern can't be chosen, but commissions that have it keep it.
- No two patterns on offer have the same name. Case, extra spaces and characters that don't show make no difference to a name, so one with nothing that shows is blank.

**Accounts**
- Only an admin can send a knitter's invitation again, or turn it into a customer's. A coordinator can withdraw it.
- Every account can sign in and get a reset link from the page, with its address typed as it was given. If its domain was saved in ASCII, as Chromium saves prjónafélag.is as xn--prjnaflag-g4a0i.is, either spelling works. If each spelling has an account, the password says which one signs in, and each gets a reset link. If their passwords are the same too, it's the one that's spelled as typed.
- In a day, which ends at midnight in Iceland, a customer or a knitter can place 50 orders, write 200 messages and make 300 other changes. Sharing a gauge is one change. Staff have no limit, and a restart begins the count again.
