# Reviews

## 2027-01-09, at d313e92
Two small bugs, both in the page. I found no leak, lost data, panic or wrong size.

**What I tried**
- The built server: strangers and staff asking for a sweater, each limit's edges, odd names, two people writing at once, a kill and a restart, and restarts with another ADMIN_EMAIL. I shared five gauges across 300 commissions in 12 patterns, and all 2,777 sizes, sleeves, underarms and cuffs agreed with a separate model of NOTES.md.
- The page, in scenes and in Chromium: the gauge form through outages, lost replies, a second tab and a change of pattern; two tabs changing one order; a pattern retired during an order; dialogs that another person's step overtakes; four browser languages; a phone's width; a list of 300 sweaters (3 seconds); and random steps on five screens.

### Bugs, worst first
**1. The box that shares a gauge ticks itself again.**
- Input: Sif has Dad's and Mum's in Fjöll, and Mum's is approved at a gauge of 17. On Dad's she types 18 and ticks "Use it for my other Fjöll sweaters too". With her form still open, Ann changes Dad's to Alda, and the tick goes. Ann changes it back to Fjöll. Sif presses Save gauge.
- Right answer: the box is unticked, and only Dad's gets 18. NOTES.md says that it's unticked "when the customer changes the pattern", and she hasn't ticked it since.
- What it did: the box came back ticked, with its warning about approvals. The save gave Mum's 18 and canceled its approval. The tick comes back whether or not Sif has another Alda.

**2. A wrist that's wider than the upper arm can be ordered with no warning.**
- Input: a new order with an upper arm of 17, lengths of 48 and 42, and a wrist of `32` followed by a no-break space (U+00A0), as when it's pasted from a mail or a web page. `３２`, `٣٢` and `32` after a left-to-right mark (U+200E) do the same.
- Right answer: the warning beside the wrist, as a plain `32` gets. The form takes each of these as 32 cm, and NOTES.md says that a wrist that's wider than the upper arm gets one.
- What it did: it showed no warning, and placed the order with an upper arm of 17 cm and a wrist of 32 cm.

### For the owner to decide
I saw each of these. The notes or the ticket allow them, but they could hurt someone.
1. **A sweater can be knitted at a gauge that was swatched in another pattern.** Sif saves 18 on a Fjöll, and Ann changes it to Alda. Ann is at once offered Alda's sizes at 18 and can approve one, though Sif's other Alda has 20. Sif is mailed that the order changed, but her screen then says "you can cast on", and nothing says that the gauge was for Fjöll. An unticked save also lands on the Alda if the pattern changes while she's typing or saving. NOTES.md keeps the gauge on purpose, but also promises that it only goes to "the pattern that I swatched". Should a new pattern need a new gauge?
2. **A coordinator can give a disabled knitter the measurements back.** An admin made Sif a customer and disabled her, as README.md advised for a doubtful knitter. A coordinator enabled her, and she could read the measurements of a sweater that she had started. The customer wasn't mailed, and a started sweater can't be taken from her. Should only an admin undo an admin's disabling?
3. **A plan's cuff can be far narrower than the wrist, and nobody is told when it's approved or knitted.** With an upper arm of 17, a wrist of 32, a chest of 96, a looseness of 8 and a gauge of 18, Fjöll's cuff is 38 stitches, or 21.1 cm. The only warning is on the order form. Should the sizes, or the knitter's plan, have one too?
4. **"Order again" picks another pattern if the first is retired.** From a stopped Fjöll, the form opens on Snjór and doesn't say why, even if a corrected Fjöll is on offer. Filling in the measurements and pressing the button orders a Snjór.
5. **A shared gauge can cancel an approval that she wasn't warned of.** If Mum's is approved while Sif's ticked save is on its way, her form has shown no warning, and the approval is canceled. This bears on the open question in NOTES.md.
6. **A run of messages can go on for hours with one mail.** Ten messages, each 50 minutes after the last, made one mail in seven and a half hours.
