# A Yoke That Fits

A commission portal for an Icelandic sweater association. A yoke's pattern has to repeat a whole number of times, so a sweater can only be knitted in certain sizes, and they depend on whose hands knit it. A customer orders, a coordinator assigns a knitter, and the knitter enters her gauge, for that sweater or for all that she has yet to start in its pattern. The customer then approves the nearest size below their wish or the nearest above it, and follows the knitting stage by stage. If they also give an upper arm, a wrist and two lengths, each size comes with a plan for the body, the sleeves and the yoke that joins them. NOTES.md has the rules.

    ADMIN_EMAIL=you@example.com ADMIN_PASSWORD=… stet run --watch    # serves http://127.0.0.1:8081
    stet test                                                        # checks the code and runs its tests
    stet prove                                                       # proves its claims

Those need Node 22.15 or later, and two tests need Chromium. `stet test --scripts` also needs Python 3. Sign in as the admin, and invite a knitter under People. Then create an account in another browser, and order a sweater. `stet run` prints each mail, with its code or link. The server also starts with no settings, but then has no admin.

## What's proved, and what's tested
| Rule | What's proved | Where that stops, and tests take over |
|-|-|-|
| Every offered size is a whole number of repeats | For every chest, looseness, gauge and repeat that can be entered. So is that they're the nearest below and above the wish, are right to half a millimeter, and aren't both smaller than the chest | The limits on what can be entered, and that a screen shows the sizes and their differences |
| Every plan's yoke is a whole number of repeats, and its sleeve is never narrower than the arm | For every measurement, gauge and repeat that can be entered, and for each size that's sent to a sweater's screen. A size has a plan just when the four measurements are given. Its underarm, sleeve, cuff, increases and lengths are the ones that NOTES.md asks for, rounded as it says | The limits on the four, that it's all four or none, that they leave the chest's sizes as they were, the warning about a wrist that's wider than the upper arm, and the words, figures and ring that a screen shows |
| The knitter knits from the plan that was approved | A plan is part of its size, so all that's said below of a size goes for its plan. It's saved with the approval, no stage changes it, and she's sent the saved one. A change can't leave an approved plan that isn't the one for the saved measurements, gauge and pattern | That her screen shows that plan, and the right part of it at each stage |
| The sizes are my own | A sweater is sent with all of the sizes for its own saved measurements, gauge and pattern, and no others. Those measurements and that gauge are saved as the form sent them, and a newly chosen pattern is the one that the book has on offer | The sizes that a form shows before it's saved |
| My gauge only goes to my own commissions, in the pattern that I swatched | A shared gauge goes to all of hers in the pattern that her form sent, unless they're started or canceled. No other commission is touched, nor one that already has that gauge. No order is changed, so each one's sizes are still for its own measurements. It's accepted just when she has entered a gauge, and this sweater is one of those and still has the gauge that her form last showed as saved | That the form sends the pattern that she ticked, when it shows the box, its warning about approvals, and the count that she's told. Each one's entry and mail, that a refusal or a crash saves none, and that it's one change toward her limit |
| Only an offered size can be approved, only by the customer, and only as they saw it | For every mutation, a new approval is the customer's and is on offer, and each change is a new revision. Approving is refused for any other revision. For the saved one, any offered size is accepted and saved, until knitting starts or the commission is canceled | That the page sends the revision that it showed, and that other decisions from an old screen are refused |
| A change of gauge, pattern, measurements or knitter cancels the approval | For every mutation, including one that adds or removes the four measurements | That a change of colors or wearer doesn't |
| Nothing can be changed once knitting starts | For every mutation, of the order, the knitter, the gauge and the size. So is that only the knitter starts it, from an approval that's already there, and that it moves forward one stage at a time. She can do so whenever it's ready, for the revision that's saved | The stage that a screen shows |
| Only staff choose a knitter, and only she enters the gauge | For every mutation. The one function through which staff change other people's commissions only assigns someone who has the knitter's role, has accepted her invitation and isn't disabled | Who may give out roles. That only an admin makes someone a knitter is checked on every change, but not proved |
| A commission and its journal are seen by its customer and its assigned knitter | Until it's canceled, those two, and nobody else, are sent the saved commission, have it on their list, and can read and write its journal. A journal is sent with all of its own entries, and none from another sweater, even the same customer's | The order of each list, and the names in it |
| Once it's canceled, only its customer sees its measurements, sizes and messages | The customer is still sent all of it. Its knitter is refused the sweater, its order and its journal, in words that don't depend on them. Her list still has it, with only its customer's name, who it was for, its pattern and its colors. No mutation adds a message to it | That no other reply gives one away, which a test checks by comparing all that she's sent for two sets of measurements. That an open screen loses them, and where her mail leads |
| Nobody else can tell what the measurements are | Only four functions, the rules and the knitters' index, with whatever they call, can look inside a saved commission or journal. A stranger who asks for a sweater, its order or its journal is refused in the same words, whatever is saved. The coordinators' summary doesn't depend on a measurement, and nor does the step that assigns or declines refuse by one | That no other reply gives one away. Tests compare what outsiders are sent for two sets of measurements, before, during and after the knitting. The outsiders include staff and the knitter of that customer's other sweater. They also compare two upper arms, and a plan with none |
| The journal is only added to | For every mutation. Each entry is in its writer's name, and only the commission's two people write messages. A message goes in the journal that it was sent to | Which entries each step writes |
| Each step is mailed | Unless it's their own step, the function that saves one queues a mail to the customer for a change of knitter, a new gauge, a stage or a decline. It queues one to the knitter when she gets or loses the commission, its order changes, or it's approved or canceled. The customer's mail about a new knitter is marked to go even if they're disabled. The function that queues it only takes a fixed sentence | That each step is saved by that function, that the queued letter has that person and that mark in it, and the mail for a message or for an approval that's taken back. Also each mail's words, that it's sent, even after a crash, and that no measurement, size or message is in a mail or the log |
| A customer is told when their knitter has been disabled | The function that picks the sweaters to say so for picks just those of the customer's that aren't finished or canceled, and whose knitter is disabled. Disabling or enabling someone changes no commission or journal | That it's given the saved accounts, what the screens then show, and the mail |
| A measurement, a size or a message isn't kept on the device | The compiler checks that no screen uses the device's storage | That the typing which Stet keeps by itself leaves them out, and that the browser is told not to remember them. A test checks every text field on the screens about a sweater, so only a new screen has to be added to it |

src/model.tests also compares the server with a plain model of NOTES.md, for what each of four people can do, sees and is mailed. Other tests play scenes with lost replies, races and crashes. Beyond the last row, nothing about the page is proved, and nor are sign-in, the desk's counts and the check of a pattern's name. test/before_plans.py starts the built server on commissions that were saved before there were plans.

One account can only add so much in a day, as NOTES.md says. That's checked on every change and tested, but not proved. The store refuses the change after its mutation has run, so wherever the table says that something is accepted or can be done, that's within the day's limit.

The proofs take Stet's store and its queue of jobs on trust, and say nothing of a call that panics. A rule that's proved for every mutation is also checked on each change, and none skips its proof. Those rules are about changes, so they don't cover rows that another release saved.

Whoever can read the server's disk can read the measurements. **Admins are trusted.** One could invite a second account of their own as a knitter, assign it, and read the measurements. The customer would be mailed, even if they'd been disabled, and the journal would say who did it. A coordinator can't make a knitter. Any knitter or invitation that one made in an earlier release still stands, so an admin should look them over under People. Make a doubtful one a customer as well as disabling her, since a coordinator can enable her again. Admins can demote or disable each other.

## Finding your way
- share/ is used by both sides. Start with share/sizing.stet, and then plan.stet. plan_rules.stet is only for the proofs.
- src/ is the server. commission.stet has the steps from an order to a sweater, state.stet and commission_rules.stet have what's saved and how it may change, access.stet says who may see what, and allowance.stet has the daily limits. facts.stet and privacy.stet are only for the proofs.
- site/ is the page, which starts in site/src/app.stet.
- The .tests files are the tests, and src/cast.tests sets the scene for most of them.

The page uses Stet's look, data table, dialogs, menus, toasts, icons, avatars, relative times and undo. It leaves out the combobox for choosing a knitter, since a coordinator compares all their workloads and doesn't search by name. It leaves out tooltips for exact times, which are written out so that a phone shows them too. The yokes, charts and tape measure are drawn by hand, as no part draws such things.

## Putting it online
Stet's pages are experimental. Run `stet accept` after any change to the saved types. Once an order has the four measurements, a release from before plans won't start on the data, so take a backup before you upgrade.

For a hosting service, run `stet release --verify --target x86_64-linux-gnu` and then `stet deploy docker`, which adds a Dockerfile and out/backup. Ship everything in out/, and give it these settings. `stet doc DEPLOY BACKUPS` has the rest.
- HOST=0.0.0.0 serves other machines, and PORT is 8080 by default. HOSTS lists the names that people call it by, separated by commas, such as notes.example.com or a router's nas.lan or nas.fritz.box. The server refuses any other, apart from an address or a local name such as localhost.
- STET_BEHIND_PROXY=https says that a proxy in front of it handles TLS. With no proxy, as on a local network, set it to `none`. Passwords and cookies then travel unencrypted.
- DATA is the folder that it saves in, which has to be on a disk that lasts. After the first start, set DATA_THERE=1, so that it won't start empty if that disk is missing. Back it up with `out/backup --from FOLDER --to NEW_FOLDER`, and never with cp.
- ADMIN_EMAIL and ADMIN_PASSWORD add an admin. Use an address that's yours, since its mail can reset the password. If no admin can sign in, a new address adds another.
- SMTP is the mail relay's HOST:PORT, and SMTP_LOGIN is user:password@HOST if it needs a login. MAIL_FROM is the sender's address, and SITE_URL is where a mail's links lead.
