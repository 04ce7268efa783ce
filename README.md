# A Yoke That Fits

A commission portal for an Icelandic sweater association. A yoke's pattern has to repeat a whole number of times, so a sweater can only be knitted in certain sizes, and they depend on whose hands knit it. A customer orders, a coordinator assigns a knitter, and the knitter enters her gauge, for that sweater or for all that she has yet to start in its pattern. The customer then approves the nearest size below their wish or the nearest above it, and follows the knitting stage by stage. If they also give an upper arm, a wrist and two lengths, each size comes with a plan for the body, the sleeves and the yoke that joins them. NOTES.md has the rules.

    ADMIN_EMAIL=you@example.com ADMIN_PASSWORD=… stet run --watch    # serves http://127.0.0.1:8081
    stet test                                                        # checks the code and runs its tests
    stet prove                                                       # proves its claims

Those need Node 22.15 or later, and four tests need Chromium. `stet test --scripts` also needs Python 3. Sign in as the admin, and invite a knitter under People. Then create an account in another browser, and order a sweater. `stet run` prints each mail, with its code or link. The server also starts with no settings, but then has no admin.

## What's proved, and what's tested
The proofs are about the server. Apart from the last row, **what a screen shows and what a form sends are only tested.** So are sign-in, the limits on what can be entered, the desk's counts and its search, and the check of a pattern's name. Where the table says "every change" or "no change", that covers all of the server's code, including any that's added later.

| Rule | What's proved | What's only tested |
|-|-|-|
| Every offered size is a whole number of repeats | This holds for every chest, looseness, gauge and repeat that can be entered. The sizes are the nearest below and above the wish, are right to half a millimeter, and aren't both smaller than the chest | Each size's difference from the wish |
| Every plan's yoke is a whole number of repeats, and its sleeve is never narrower than the upper arm | This holds for all that can be entered. A size has a plan just when the four measurements are given, and each figure in it is the one that NOTES.md asks for. That doesn't promise a cuff that fits the wrist, since a cuff is never wider than its sleeve | That an order has all four or none, and that they leave the chest's sizes as they were |
| The sizes are my own | A sweater is sent with all of the sizes for its own saved measurements, gauge and pattern, and no others. The measurements and the gauge are saved as the form sent them, and a newly chosen pattern is one that's on offer | |
| My sizes come from a gauge that was entered for the pattern that I now have | Every change of pattern leaves the sweater with no gauge. Changing an order keeps its knitter, keeps its gauge if the pattern stays, and touches no other sweater. A gauge is only saved, ticked or not, if the sweater has the pattern that her form named. **A gauge that an earlier release kept through a change of pattern still stands** | That her form names the pattern that it showed, and is emptied by a new one. The customer's warning, and the estimates |
| My gauge only goes to my own commissions, in the pattern that I swatched | An unticked save only goes to this sweater, and only while it's hers. A ticked one goes to all of hers in that pattern that aren't started or canceled. It touches no other commission, nor one that already has that gauge, and it changes no order. It's accepted just when this sweater is still hers, isn't started or canceled, and has the pattern and the gauge that she saw | That the box is only ticked when she has ticked it for that save, and that a good unticked save is accepted. The count that she's told, each sweater's entry and mail, and that a refusal or a crash saves none |
| Only I can approve my size, only if it's on offer, and only as I saw it | For every change, a new approval is the customer's and is on offer. Approving is refused if the commission has changed since the version that the page sent. Otherwise any offered size is accepted and saved, until knitting starts or the commission is canceled | That other decisions from an old screen are refused |
| The knitter knits from the plan that I approved | The plan is saved with the approval, no stage changes it, and she's sent the saved one. No change leaves an approved size or plan that was made for other measurements, another gauge or another pattern | |
| A change of gauge, pattern, measurements or knitter cancels the approval | This holds for every change, including one that adds or removes the four measurements | That a change of colors or wearer doesn't |
| Nothing can be changed once knitting starts | From then on, no change alters the order, the knitter, the gauge or the size. Only the knitter starts, and only with an approval. The sweater then moves forward one stage at a time. She can move it on whenever it's ready, if it hasn't changed since she saw it | That the status and the stage that are sent to a screen are the saved ones |
| Only staff choose a knitter, and only she enters the gauge | This holds for every change. The desk only assigns someone who has the knitter's role, has accepted her invitation and isn't disabled | Who may give out roles. That only an admin makes someone a knitter is also checked on every change |
| A commission and its journal are seen by its customer and its assigned knitter | Until it's canceled, those two and nobody else can open it, have it on their list, and can read and write its journal. A journal is sent with all of its own entries, and none from another sweater | The order of each list, and the names and times in it |
| Once it's canceled, only its customer sees its measurements, sizes and messages | The customer is still sent all of it. Its knitter is refused the sweater, its order and its journal, in words that give nothing away. Her list only has its customer's name, who it was for, its pattern and its colors. No change adds a message to it | That nothing else she's sent gives them away, as in the next row |
| Nobody else can tell what my measurements are | A stranger who asks for a sweater, its order or its journal is refused in the same words, whatever is saved. No measurement affects the coordinators' summary, or whether they can assign or decline. Only the code that src/main.stet lists, and what that calls, can look inside a saved commission or journal | That no other reply gives one away. Tests compare what staff, other knitters and strangers are sent for two sets of measurements, before, during and after the knitting |
| The journal is only added to | This holds for every change. Each entry is in its writer's name, and only the commission's two people write messages. A message goes in the journal that it was sent to | Which entries each step writes |
| I'm mailed about each step that someone else takes | **Only that the function which saves a step asks for a mail,** with a fixed sentence. It asks for one to the customer for a change of knitter, a new gauge, a stage or a decline, and for a new knitter even if the customer is disabled. It asks for one to the knitter when she gets or loses the commission, its order changes, or it's approved or canceled | That each step uses that function, and that the mail then goes to the right person with the right words, even if they're a disabled customer or the server crashes. The mail for a message, or for an approval that's taken back. That no measurement, size or message is in a mail or the log |
| I'm told when my knitter has been disabled | The function that picks the sweaters to say so for picks just those of mine whose knitter is disabled, and that aren't finished or canceled. Disabling or enabling someone changes no commission or journal | That the function is given the saved accounts, and the mail |
| No measurement, size or message is kept on the device | No screen's own code uses the device's storage | That the typing which Stet keeps by itself leaves them out, and that the browser is told not to remember them. A test checks every text field on the screens about a sweater, so only a new screen has to be added to it |

src/model.tests also compares the server with a plain model of NOTES.md, for what each of four people can do, sees and is mailed. Other tests play scenes with lost replies, races and crashes. test/before_plans.py starts the built server on commissions that were saved before there were plans, and test/carried_over_gauge.py on one whose gauge outlasted its pattern.

One account can only add so much in a day, as NOTES.md says. That's checked on every change and tested, but not proved. Wherever the table says that something is accepted or can be done, that's within the day's limit.

The proofs take Stet's store and its queue of jobs on trust, and say nothing of a call that panics. A rule that's proved for every change is also checked as each one is saved. Those rules don't cover rows that another release saved.

## Warnings and limits
**Admins are trusted.** One could invite a second account of their own as a knitter, assign it, and read the measurements. The customer would be mailed, even if they'd been disabled, and the journal would say who did it. Admins can demote or disable each other. Whoever can read the server's disk can read the measurements too.

A coordinator can't make a knitter, but any knitter or invitation that one made in an earlier release still stands, so an admin should look them over under People. Make a doubtful one a customer, so that she gets no more commissions. Then disable her, and reassign those that she hasn't started. **A coordinator can still enable her again,** and she would then see the measurements of those that she has started or finished.

**A gauge that an earlier release kept through a change of pattern still stands,** and nothing marks those sweaters.

**Mail has two limits.** A mail is tried for three days, and then given up. One that's delayed can arrive after a later one, so it's the sweater's screen that says how things stand.

There are smaller limits too:
- "Order again" opens on another pattern if the first is retired, and doesn't say why.
- Nobody tells a knitter that her customer is disabled, so she may go on knitting for someone who can't sign in.
- Two customers with one name look alike on the desk, and declining an order can't be undone.
- Chromium won't send the forms for joining and inviting if the address has an Icelandic letter before the @, as stjóri@example.is does. An account that already has such an address can sign in.
- A plan's cuff is never wider than its sleeve, so it can be too tight for a wrist that's wider than the upper arm. Only the order form warns of such a wrist.

## Finding your way
- share/ is used by both sides. Start with share/sizing.stet, and then plan.stet. plan_rules.stet is only for the proofs.
- src/ is the server. commission.stet has the steps from an order to a sweater, state.stet and commission_rules.stet have what's saved and how it may change, access.stet says who may see what, allowance.stet has the daily limits, and addresses.stet finds the account for an address that's typed. facts.stet and privacy.stet are only for the proofs.
- site/ is the page, which starts in site/src/app.stet.
- The .tests files are the tests, and src/cast.tests sets the scene for most of them.

The page uses Stet's look, data table, dialogs, menus, toasts, icons, avatars, relative times and undo. It leaves out the combobox for choosing a knitter, since a coordinator compares all their workloads and doesn't search by name. It leaves out tooltips for exact times, which are written out so that a phone shows them too. The yokes, charts and tape measure are drawn by hand, as no part draws such things.

## Putting it online
Stet's pages are experimental. Run `stet accept` after any change to the saved types. Once an order has the four measurements, a release from before plans won't start on the data, so take a backup before you upgrade.

For a hosting service, run `stet release --verify --target x86_64-linux-gnu` and then `stet deploy docker`, which adds a Dockerfile and out/backup. Ship everything in out/, and give it these settings. `stet doc DEPLOY BACKUPS` has the rest.
- HOST=0.0.0.0 serves other machines, and PORT is 8080 by default. HOSTS lists the names that people call it by, separated by commas, such as notes.example.com or a router's nas.lan or nas.fritz.box. The server refuses any other, apart from an address or a local name such as localhost.
- STET_BEHIND_PROXY=https says that a proxy in front of it handles TLS. With no proxy, as on a local network, set it to `none`. Passwords and cookies then travel unencrypted.
- DATA is the folder that it saves in, which has to be on a disk that lasts. After the first start, set DATA_THERE=1, so that it won't start empty if that disk is missing. Back it up with `out/backup --from FOLDER --to NEW_FOLDER`, and never with cp.
- ADMIN_EMAIL and ADMIN_PASSWORD add an admin. Use an address that's yours, since its mail can reset the password. If no admin can sign in, a new address adds another. It may have Icelandic letters, but mail to one that has them before its @ needs a relay that offers SMTPUTF8.
- SMTP is the mail relay's HOST:PORT, and SMTP_LOGIN is user:password@HOST if it needs a login. MAIL_FROM is the sender's address, and SITE_URL is where a mail's links lead.
