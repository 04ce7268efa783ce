# Reviews

## 2027-01-09, at d313e92
Two small bugs, both in the page. I found no leak, lost data, panic or wrong size.

**What I tried**
- The built server: strangers and staff asking for a sweater, each limit's edges, odd names, two people writing at once, a kill and a restart, and restarts with another ADMIN_EMAIL. I shared five gauges across 300 commissions in 12 patterns, and all 2,777 sizes, sleeves, underarms and cuffs agreed with a separate model of NOTES.md.
- The page, in scenes and in Chromium: the gauge form through outages, lost replies, a second tab and a change of pattern; two tabs changing one order; a pattern retired during an order; dialogs that another person's step overtakes; four browser languages; a phone's width; a list of 300 sweaters (3 seconds); and random steps on five screens.

### Bugs, worst first
**1. The box that shares a gauge ticks itself again.**
- Input: Sif has Dad's and Mum's in Fjöll, and Mum's is approved at a gauge of 17. On Dad's she types 18 and ticks "Use it for my other Fjöll sweaters too". With her form still open, Ann changes Dad's to Alda, and the tick goes. Ann changes it back to Fjöll. Sif presses Save gauge.
- Right answer: the box is unticked, and only Dad's gets 18. NOTES.md says that it's unticked "when the customer changes the pattern", and she hasn't ticked it since.
- What it did: the box came back ticked, with its warning about approvals. The save gave Mum's 18 and canceled its approval. The tick comes back whether or not Sif has another Alda.

**2. A wrist that's wider than the upper arm can be ordered with no warning.**
- Input: a new order with an upper arm of 17, lengths of 48 and 42, and a wrist of `32` followed by a no-break space (U+00A0), as when it's pasted from a mail or a web page. `３２`, `٣٢` and `32` after a left-to-right mark (U+200E) do the same.
- Right answer: the warning beside the wrist, as a plain `32` gets. The form takes each of these as 32 cm, and NOTES.md says that a wrist that's wider than the upper arm gets one.
- What it did: it showed no warning, and placed the order with an upper arm of 17 cm and a wrist of 32 cm.

### For the owner to decide
I saw each of these. The notes or the ticket allow them, but they could hurt someone.
1. **A sweater can be knitted at a gauge that was swatched in another pattern.** Sif saves 18 on a Fjöll, and Ann changes it to Alda. Ann is at once offered Alda's sizes at 18 and can approve one, though Sif's other Alda has 20. Sif is mailed that the order changed, but her screen then says "you can cast on", and nothing says that the gauge was for Fjöll. An unticked save also lands on the Alda if the pattern changes while she's typing or saving. NOTES.md keeps the gauge on purpose, but also promises that it only goes to "the pattern that I swatched". Should a new pattern need a new gauge?
2. **A coordinator can give a disabled knitter the measurements back.** An admin made Sif a customer and disabled her, as README.md advised for a doubtful knitter. A coordinator enabled her, and she could read the measurements of a sweater that she had started. The customer wasn't mailed, and a started sweater can't be taken from her. Should only an admin undo an admin's disabling?
3. **A plan's cuff can be far narrower than the wrist, and nobody is told when it's approved or knitted.** With an upper arm of 17, a wrist of 32, a chest of 96, a looseness of 8 and a gauge of 18, Fjöll's cuff is 38 stitches, or 21.1 cm. The only warning is on the order form. Should the sizes, or the knitter's plan, have one too?
4. **"Order again" picks another pattern if the first is retired.** From a stopped Fjöll, the form opens on Snjór and doesn't say why, even if a corrected Fjöll is on offer. Filling in the measurements and pressing the button orders a Snjór.
5. **A shared gauge can cancel an approval that she wasn't warned of.** If Mum's is approved while Sif's ticked save is on its way, her form has shown no warning, and the approval is canceled. This bears on the open question in NOTES.md.
6. **A run of messages can go on for hours with one mail.** Ten messages, each 50 minutes after the last, made one mail in seven and a half hours.

## 2027-01-09, at cb9e0ae
A second look at the same code, where the first didn't go. Two small bugs, and again no leak, lost data, panic or wrong size.

**What I tried**
- Mail, through a relay on the same machine: odd and Icelandic addresses, a relay that defers everyone or one mailbox, and a start with a setting missing. In a scene, outages of days.
- Accounts: joining, invitations, resets and changes of password, in Chromium and by direct calls; a coordinator acting on a knitter's invitation; and two admins removing each other at once.
- The page, in Chromium: the desk's search and sorting, the pattern designer, reloads and links with a form half filled in, typing during a slow send, a session that ends under a dialog, scripts turned off, three time zones, and the longest names and the most extreme sizes. I searched a closed browser's files for measurements and messages, and found none.
- 5,000 commissions, 2,000 people and a journal of 1,000 full messages. The desk, People and that journal each opened in under 2 seconds.
- I didn't try README.md's backup, since `stet deploy docker` doesn't run on this machine.

### Bugs, worst first
**1. An admin whose address has an Icelandic letter can't sign in from Chromium.**
- Input: start a new server with `ADMIN_EMAIL=stjori@prjónafélag.is` and a password. Type just those two in the sign-in form.
- Right answer: the admin is signed in. README.md says that those settings add an admin, the server took the address, and a direct call with the same address and password does sign in.
- What it did: it said "Those details don't match an account." "Forgot your password?" then said that a link was on its way if the address had an account, and no mail was sent. With `stjóri@example.is`, the server also adds the admin, but neither form can be sent at all. Restarting with a plain address adds an admin who can sign in. I had no other browser to try.

**2. The desk's search doesn't find a sweater by the status that its row shows, while it's being knitted.**
- Input: Sif has moved Ann's sweater on to the sleeves, so its Status on the desk reads "Sleeves". Type `Sleeves` in Search.
- Right answer: that row. A search for "Needs a knitter", "Ready to knit" or "Finished" finds the rows that say so.
- What it did: it showed no rows, as if no sweater were at that stage. `Body`, `Yoke` and `Washing` do the same, and so does `Has left` for a row with that badge. `Being knitted`, which no row shows, does find it.

### For the owner to decide
An owner could fairly want each of these, but they could hurt someone.
1. **A knitter's newest mail can tell her to cast on a size that's no longer approved.** Ann approved, and the relay deferred that mail once. She took the approval back 20 seconds later, and that mail went at once. Nearly five minutes after it, Sif got "A size is approved, so you can cast on", with the later date. Her screen was right. Should a mail that has been overtaken be dropped?
2. **A disabled customer's sweater is still knitted.** After Ann was disabled, the desk still said "Ready to knit", and Sif's screen said "you can cast on". Sif wrote to her and started it, with no word that Ann can't sign in to read or cancel anything. Should the desk and the knitter be told, as a customer is about a knitter?
3. **Mail is dropped after a long outage.** In a scene, Ann's sweater was given to Sif while the relay was down. After an outage of 48 hours both were mailed, but after 80 neither ever was. README.md only proves that a mail is asked for, but NOTES.md promises this one without a limit. Should it be tried for longer, or the limit be stated?
4. **The desk can't tell two customers with one name apart.** Two accounts called Ann each ordered an ash gray Fjöll. Their rows and their dialogs were the same, with no address, and declining an order can't be undone.
5. **A slip on People can't be fully undone.** Disable and "Make admin" each act on one click, with no question. Disabling a knitter at once mails her customers, and the screen of a started sweater then offers "Order again". Enabling her mails nobody, so a customer could order a second sweater while the first goes on.
