# Notes

## Open questions
None.

## Rules that must always hold
**Sizes**
- Every size that I'm offered uses a whole number of pattern repeats.
- I'm offered the nearest such size below my wish and the nearest above it, at my own knitter's gauge. My wish is my chest plus the looseness that I want.
- I can only approve a size that's on offer, and only as I saw it.

**Approval**
- A change of gauge or pattern cancels my approval. So does a change of measurements or of knitter.
- Nobody but me can approve my size, and knitting never starts without my approval.
- Nothing can be changed once knitting starts. The sweater only moves forward, one stage at a time.
- Disabling or enabling my knitter never changes my order, her gauge, my approval or the stage.

**Privacy**
- My measurements are seen only by me and by the knitter who is assigned to me now. That goes for the sizes too, which would give them away, and for what we write to each other.
- Once my commission is canceled, I alone see its measurements, sizes and messages.
- Nobody becomes a knitter unless an admin makes her one.
- Whenever someone else gives my sweater to a knitter, I'm mailed, even if staff have disabled my account.
- A knitter who has one of my sweaters sees nothing of my others.
- No measurement, size or message is kept on the device, where the next person could read it.

**Who may do what**

| Who | Sees | Does |
|-|-|-|
| A visitor | The welcome screen | Joins, as a customer |
| A customer, which is anyone with an account | The patterns, and all of their own commissions | Orders a sweater. Until knitting starts, changes or cancels it, and approves a size or takes that back. Writes to their knitter |
| A knitter | All of each commission that's assigned to her, unless it's canceled | Enters her gauge, or hands the commission back, until knitting starts. Starts it and moves it on. Writes to her customer |
| A coordinator | Every commission's customer, pattern, colors, knitter, status and dates, and everyone's name and email address | Assigns knitters, declines an order that has none, adds and retires patterns, invites customers, and disables or enables customers and knitters |
| An admin | The same as a coordinator | The same, invites knitters and staff, and gives out roles |

## Other rules
- Sizes are counted round the chest. Sleeves and length are for the customer and the knitter to agree, and she keeps the yoke whole by adding whole repeats for the sleeves.
- A size that's smaller than the chest is offered, with a warning.
- If a wish is exactly a whole number of repeats, that one size is offered.
- Sizes are worked out exactly, and shown to the nearest millimeter.
- A chest is from 40 to 200 cm, a looseness from 0 to 40 cm, and a gauge from 8 to 40 stitches, each to one decimal place, written with a point or a comma. A repeat is from 2 to 24 stitches.
- A change of colors, or of who it's for, leaves the approval alone. A change of pattern keeps the gauge, until the knitter enters another.
- A measurement, a gauge or a message that's half entered can't come back after a reload, so the page asks before it's left.
- The stages are body, sleeves, yoke, washing and finished.
- A started sweater can't be canceled or given to another knitter, even if its own can't finish. It stays at its stage, and the customer orders again.
- Nobody knits their own commission.
- Only an admin can send a knitter's invitation again, or turn it into a customer's. A coordinator can withdraw it.
- A gauge belongs to one knitter and one commission. A new knitter enters her own.
- A pattern's chart never changes. A retired pattern can't be chosen, but commissions that have it keep it.
- Each commission has a journal of what has happened and what its two people have written. They can write at any stage, unless it's canceled, and a new knitter can read all of it.
- A time in the journal or on the desk says how long ago it was, and its date and time of day in the reader's own zone.
- A canceled commission stays on its knitter's list, with only its customer, who it was for, its pattern and its colors. The mail about it leads to that list. A finished one stays with her whole, for repairs.
- The customer and the knitter are mailed about each step that someone else takes. A mail has no measurement, size or message in it. Messages that follow one another within an hour make one mail. Someone who is disabled isn't mailed, except that a customer always hears of a new knitter.
- A knitter who is given another role keeps the commissions that she has, and gets no more. One who is disabled can't sign in. The desk points out both.
- While a knitter is disabled, whatever her role, each of her commissions that isn't finished or canceled tells its customer that she's no longer working on it, in their list and on its screen. One that hasn't been started says that another knitter will be found, and can still be changed, approved or canceled. One that has says that it's stopped, and links to a new order in the same pattern and colors.
- Disabling a knitter mails her customers, once for each such commission. Nobody is mailed if she was already disabled, or when she's enabled or given another role.
- Anyone may join, as a customer.
- In a day, which ends at midnight in Iceland, a customer or a knitter can place 50 orders, write 200 messages and make 300 other changes. Staff have no limit, and a restart begins the count again.
- A new server starts with six patterns. No two on offer have the same name. Case, extra spaces and characters that don't show make no difference to a name, so one with nothing that shows is blank.
