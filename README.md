# A Yoke That Fits

This is a web app where people commission hand-knitted sweaters from an Icelandic association. The pattern round a sweater's shoulders, its yoke, has to repeat a whole number of times. So a sweater can only be knitted in certain sizes, and those depend on whose hands knit it.

A customer orders with a chest measurement, the looseness that they want and a pattern. Those two figures add up to their *wish*. A coordinator assigns a knitter, who knits a swatch and enters her *gauge*, which is how many stitches she makes across 10 cm. The customer approves the nearest size below their wish or the nearest above it, and then follows the knitting stage by stage. Each commission has a *journal* of what has happened and what the two have written to each other.

A customer may also give an upper arm, a wrist and two lengths. Each size then comes with a *plan* for the body, the sleeves and the yoke. A knitter with several sweaters to start in one pattern can *share* her gauge among them, by ticking a box as she saves it. NOTES.md has all the rules.

## Trying it
You need Stet, and Node 22.15 or later. Start the server from this folder:

    ADMIN_EMAIL=admin@example.com ADMIN_PASSWORD=a-password stet run

Once it prints `ready 8080`, open http://127.0.0.1:8080. It prints each mail in the terminal instead of sending it, and saves its data in data/. You'll play three people, so press **Sign out** whenever a step leaves you signed in.

1. Sign in as admin@example.com, with the password `a-password`. Under **People**, press **Invite someone**, and invite Sif, at sif@example.com, as a knitter.
2. Open the link that's printed in the terminal, and set Sif's password to `a-password`. Press **Sign in with it**, which brings you back to the first screen with nobody signed in.
3. Press **Create an account**, and join as Ann, with ann@example.com and `a-password`. Enter the code that's printed in the terminal. Press **Order a sweater**, and order Fjöll for Dad, with a chest of 96 and a looseness of 8.
4. Sign in as the admin. Under **Desk**, press **Assign**, and choose Sif.
5. Sign in as Sif, and open **Ann's Fjöll for Dad**. Enter 18 stitches, and press **Save gauge**.
6. Sign in as Ann, and open **Fjöll for Dad**. Her wish of 104 cm can be knitted as 102.2 or 106.7 cm. Press **Approve 106.7 cm**, and the sweater is ready to knit.

The server also starts with no settings, but then has no admin. These commands are for working on it:

    stet run --watch       # serves http://127.0.0.1:8081, and follows your edits
    stet test              # checks the code and runs its tests, four of which need Chromium
    stet test --scripts    # also tries the built server, which needs Python 3
    stet prove             # proves its claims

## What's proved, and what's only tested
The proofs are about the server, apart from one about the device's storage. **What a screen shows and what a form sends are only tested.** So are sign-in, the limits on what can be entered, the desk's counts and its search, and the check of a pattern's name.

Below, "every change" and "no change" cover all of the server's code, including any that's added later. Wherever something is said to be accepted, that's within the day's limit for one account. That limit is checked on every change and tested, but isn't proved.

### Sizes and plans
These are proved:
- For all that can be entered, each offered size is a whole number of repeats. The sizes are the nearest below and above the wish, are right to half a millimeter, and aren't both smaller than the chest.
- A size has a plan just when the four measurements are given, and each figure in it is the one that NOTES.md asks for. Its yoke is a whole number of repeats, and its sleeve is never narrower than the upper arm.
- A sweater is sent with all of the sizes for its own saved measurements, gauge and pattern, and no others.
- The measurements and the gauge are saved as the form sent them, and a newly chosen pattern is one that's on offer.

Each size's difference from the wish is only tested. So is that an order has all four measurements or none, and that they leave the chest's sizes as they were.

### Gauges
These are proved:
- Every change of pattern leaves the sweater with no gauge. Changing an order keeps its knitter, keeps its gauge if the pattern stays, and touches no other sweater.
- A gauge is only saved if the sweater is still that knitter's, and has the pattern that her form named. One that isn't shared goes to no other sweater.
- A shared gauge goes to all of her sweaters in that pattern that aren't started or canceled. It touches no other commission, nor one that already has that gauge, and it changes no order.
- A shared gauge is accepted just when the sweater that she enters it on is still hers, isn't started or canceled, and has the pattern and the gauge that she saw.

It's only tested that her form names the pattern that it showed, that a new pattern empties it, and that the box is only ticked when she has ticked it for that save. It's also only tested that a good gauge is accepted when it isn't shared, and that a refusal or a crash shares it with none. So are the count that she's told, each sweater's entry and mail, and the customer's warning and estimates.

### Approving and knitting
These are proved:
- In every change, a new approval is the customer's and is on offer.
- Approving is refused if the commission has changed since the version that the page sent. Otherwise any offered size is accepted and saved, until knitting starts or the commission is canceled.
- Every change of gauge, pattern, measurements or knitter cancels the approval, even one that adds or removes the four measurements. So no change leaves an approved size or plan that was made for other terms.
- The plan is saved with the approval, no stage changes it, and the knitter is sent the saved one.
- Only the knitter starts, and only with an approval. From then on, no change alters the order, the knitter, the gauge or the size.
- A sweater moves forward one stage at a time. Its knitter can move it on whenever it's ready, if it hasn't changed since she saw it.

It's only tested that other decisions from an old screen are refused, and that a change of colors or wearer leaves the approval alone. So is that the status and the stage that a screen is sent are the saved ones.

### Knitters
These are proved:
- In every change, only staff choose a knitter, and only she enters the gauge.
- The desk only assigns someone who has the knitter's role, has accepted her invitation and isn't disabled.
- Disabling or enabling someone changes no commission or journal.
- One function picks the sweaters whose customer is told that the knitter is disabled. It picks just those of theirs whose knitter is, and that aren't finished or canceled.

It's only tested that this function is given the saved accounts, and that the customer is mailed. Who may give out roles is only tested too, though the rule that only an admin makes someone a knitter is also checked on every change.

### Privacy and the journal
These are proved:
- Until a commission is canceled, its customer and its assigned knitter can open it, have it on their lists, and can read and write its journal. Nobody else can.
- Once it's canceled, its customer is still sent all of it. Its knitter is refused the sweater, its order and its journal, in words that give nothing away. Her list only has its customer's name, who it was for, its pattern and its colors. No change adds a message to it.
- A stranger who asks for a sweater, its order or its journal is refused in the same words, whatever is saved.
- No measurement affects the coordinators' summary, or whether they can assign or decline.
- Only the code that src/main.stet lists, and what that calls, can look inside a saved commission or journal.
- No change removes or alters a journal's entry. Each entry is in its writer's name, and only the commission's two people write messages.
- A message goes in the journal that it was sent to. A journal is sent with all of its own entries, and none from another sweater.
- No screen's own code uses the device's storage.

It's only tested that no other reply gives a measurement away. The tests compare what staff, strangers, other knitters and a canceled commission's own knitter are sent for two sets of measurements. They do so before, during and after the knitting.

It's only tested that the typing which Stet keeps by itself leaves out measurements, sizes and messages, and that the browser is told not to remember them. The order of each list, the names and times in it, and which entries each step writes are only tested too.

### Mail
**It's only proved that the function which saves a step asks for a mail,** with a fixed sentence:
- It asks for one to the customer for a change of knitter, a new gauge, a stage or a decline. For a new knitter, it does so even if the customer is disabled.
- It asks for one to the knitter when she gets or loses the commission, when its order changes, and when it's approved or canceled.

It's only tested that each step uses that function, and that the mail then goes to the right person with the right words, even after a crash. So are the mail for a message or for an approval that's taken back, and that no measurement, size or message is in a mail or the log.

### What the checks rest on
The proofs take Stet's store and its queue of jobs on trust, and say nothing of a call that panics. A rule that's proved for every change is also checked as each one is saved. Those rules don't cover rows that another release saved.

src/model.tests compares the server with a plain model of NOTES.md, for what each of four people can do, sees and is mailed. Other tests play scenes with lost replies, races and crashes. Two scripts start the built server on data that earlier releases saved: test/before_plans.py on commissions from before there were plans, and test/carried_over_gauge.py on one whose gauge outlasted its pattern.

## Warnings and limits
**Admins are trusted.** One could invite a second account of their own as a knitter, assign it, and read the measurements. The customer would be mailed, even if they'd been disabled, and the journal would say who did it. Admins can demote or disable each other. Whoever can read the server's disk can read the measurements too.

A coordinator can't make a knitter, but any knitter or invitation that one made in an earlier release still stands, so an admin should look them over under People. Make a doubtful one a customer, so that she gets no more commissions. Then disable her, and reassign those that she hasn't started. **A coordinator can still enable her again,** and she would then see the measurements of those that she has started or finished.

**A gauge that an earlier release kept through a change of pattern still stands,** and nothing marks those sweaters.

**Mail has two limits.** A mail is tried for three days, and then given up. One that's delayed can arrive after a later one, so it's the sweater's screen that says how things stand.

There are smaller limits too:
- "Order again" opens on another pattern if the first is retired, and doesn't say why.
- Nobody tells a knitter that her customer is disabled, so she may go on knitting for someone who can't sign in.
- Two customers with one name look alike on the desk, and declining an order can't be undone.
- Chromium won't send the forms for joining and inviting if the address has an Icelandic letter before the @, as stjóri@example.is does. An account that already has such an address can sign in.
- A plan's cuff is never wider than its sleeve, so it can be too tight for a wrist that's wider than the upper arm. Only the order form warns of such a wrist.

## Finding your way
- share/ is used by both the server and the page. Start with share/sizing.stet, and then plan.stet.
- src/ is the server. commission.stet has the steps from an order to a sweater, and state.stet and commission_rules.stet have what's saved and how it may change. access.stet says who may see what, and absence.stet says when a commission is without its knitter.
- share/plan_rules.stet, src/facts.stet and src/privacy.stet are only for the proofs.
- site/ is the page, which starts in site/src/app.stet.
- The .tests files are the tests, and each is named for its subject. src/cast.tests sets the scene for most of them.

The page uses Stet's look, data table, dialogs, menus, toasts, icons, avatars, relative times and undo. It leaves out the combobox for choosing a knitter, since a coordinator compares all their workloads and doesn't search by name. It leaves out tooltips for exact times, which are written out so that a phone shows them too. The yokes, charts and tape measure are drawn by hand, as no part draws such things.

## Putting it online
Stet's pages are experimental. Run `stet accept` after any change to the saved types. Once an order has the four measurements, a release from before plans won't start on the data, so take a backup before you upgrade.

For a hosting service, run `stet release --verify --target x86_64-linux-gnu` and then `stet deploy docker`, which adds a Dockerfile and out/backup. Ship everything in out/, and give it these settings. `stet doc DEPLOY BACKUPS` has the rest.
- HOST=0.0.0.0 serves other machines, and PORT is 8080 by default. HOSTS lists the names that people call it by, separated by commas, such as notes.example.com or a router's nas.lan or nas.fritz.box. The server refuses any other, apart from an address or a local name such as localhost.
- STET_BEHIND_PROXY=https says that a proxy in front of it handles TLS. With no proxy, as on a local network, set it to `none`. Passwords and cookies then travel unencrypted.
- DATA is the folder that it saves in, which has to be on a disk that lasts. After the first start, set DATA_THERE=1, so that it won't start empty if that disk is missing. Back it up with `out/backup --from FOLDER --to NEW_FOLDER`, and never with cp.
- ADMIN_EMAIL and ADMIN_PASSWORD add an admin. Use an address that's yours, since its mail can reset the password. If no admin can sign in, a new address adds another. It may have Icelandic letters, but mail to one that has them before its @ needs a relay that offers SMTPUTF8.
- SMTP is the mail relay's HOST:PORT, and SMTP_LOGIN is user:password@HOST if it needs a login. MAIL_FROM is the sender's address, and SITE_URL is where a mail's links lead.
