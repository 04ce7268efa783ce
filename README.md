# A Yoke That Fits

A commission portal for an Icelandic sweater association. A yoke's pattern has to repeat a whole number of times, so a sweater can only be knitted in certain sizes, and they depend on whose hands knit it. A customer orders, a coordinator assigns a knitter, and the knitter enters her gauge. The customer then approves the nearest size below their wish or the nearest above it, and follows the knitting stage by stage. NOTES.md has the rules, and the open questions.

    ADMIN_EMAIL=you@example.com ADMIN_PASSWORD=… stet run --watch    # serves http://127.0.0.1:8081
    stet test                                                        # checks the code and runs its tests
    stet prove                                                       # proves its claims

Those need Node 22.15 or later, and one test needs Chromium. Sign in as the admin, and invite a knitter under People. Then create an account in another browser, and order a sweater. `stet run` prints each mail, with its code or link. The server also starts with no settings, but then has no admin.

## What's proved, and what's tested
| Rule | How it's held |
|-|-|
| Every offered size is a whole number of repeats | Proved of the function that works sizes out, for every chest, looseness, gauge and repeat that can be entered. So is that they're the nearest below and above the wish, are right to half a millimeter, and aren't both smaller than the chest. That a screen shows them, and their differences, is tested |
| Only an offered size can be approved, and only by the customer | Proved for every mutation. That it's refused from a screen that's out of date is tested |
| A change of gauge, pattern, measurements or knitter cancels the approval | Proved for every mutation |
| Nothing can be changed once knitting starts | Proved for every mutation, of the order, the knitter, the gauge and the size. So is that only the knitter starts it, from an approval that's already there, and that it moves forward one stage at a time |
| Only staff choose a knitter, and only she enters the gauge | Proved for every mutation. That staff can only choose a working knitter is tested |
| Measurements are seen only by the customer and the assigned knitter | It's proved that only four functions and the rules can look inside a saved commission or journal, that the one which hands out a commission does so only to those two people, and that the coordinators' summary doesn't depend on a measurement. That nothing else gives one away is tested, by comparing what outsiders are sent for two different sets of measurements |
| The journal is only added to | Checked on every change |

Nothing about the page or the mail is proved. Their tests play scenes with several people, lost replies, races and crashes. The proofs take Stet's store on trust.

Whoever can read the server's disk can read the measurements. Staff could also invite a second account of their own as a knitter and assign it, though the customer would be mailed and the journal would say who did it. Admins can demote or disable each other.

## Finding your way
- share/ is used by both sides. Start with share/sizing.stet.
- src/ is the server. commission.stet has the steps from an order to a sweater, state.stet and commission_rules.stet have what's saved and how it may change, and access.stet says who may see what.
- site/ is the page, which starts in site/src/app.stet.
- The .tests files are the tests, and src/cast.tests sets the scene for most of them.

The page uses Stet's look, data table, dialogs, menus, toasts, icons, avatars, relative times and undo. It leaves out the combobox for choosing a knitter, since a coordinator compares all their workloads and doesn't search by name. The yokes, charts and tape measure are drawn by hand, as no part draws such things.

## Putting it online
Stet's pages are experimental. Run `stet accept` after any change to the saved types.

For a hosting service, run `stet release --verify --target x86_64-linux-gnu` and then `stet deploy docker`, which adds a Dockerfile and out/backup. Ship everything in out/, and give it these settings. `stet doc DEPLOY BACKUPS` has the rest.
- HOST=0.0.0.0 serves other machines, and PORT is 8080 by default. HOSTS lists the names that people call it by, separated by commas, such as notes.example.com or a router's nas.lan or nas.fritz.box. The server refuses any other, apart from an address or a local name such as localhost.
- STET_BEHIND_PROXY=https says that a proxy in front of it handles TLS. With no proxy, as on a local network, set it to `none`. Passwords and cookies then travel unencrypted.
- DATA is the folder that it saves in, which has to be on a disk that lasts. After the first start, set DATA_THERE=1, so that it won't start empty if that disk is missing. Back it up with `out/backup --from FOLDER --to NEW_FOLDER`, and never with cp.
- ADMIN_EMAIL and ADMIN_PASSWORD add an admin. Use an address that's yours, since its mail can reset the password. If no admin can sign in, a new address adds another.
- SMTP is the mail relay's HOST:PORT, and SMTP_LOGIN is user:password@HOST if it needs a login. MAIL_FROM is the sender's address, and SITE_URL is where a mail's links lead.
