# Reviews
Bugs 2 and 3 are still open. Bugs 1, 4, 5 and 6 are fixed, and closing a denied request no longer
forgets the denial.

## 2027-01-08, of dceaf6d
Three bugs. The first takes a clerk's false word on a source, and the other two take a server clock
that's set back. Ann and Bo are clerks, and Cleo is a controller. Acme (00123) has a contact Dana from
its contract. X is 11110010.

### Bugs, worst first
**1. The clerk who entered a request can vouch for its number while it's released, and that entry can
then confirm the same request.** Seen on the built server.
- *Input:* Ann enters CR-1 (Acme, X), naming Mal, 07700 900666. Bo confirms it with Dana, and Cleo
  releases it. Ann adds Mal again, with that number, from "Signed contract". Bo records Dana's denial,
  and Cleo sends CR-1 back. Bo phones the second Mal, who reads out X.
- *Right answer:* that call is refused. NOTES.md lets a request's number confirm it only under an
  entry by "a clerk who neither listed it nor entered the request": "No other second entry can confirm
  the request that first gave the number". Ann did both, and before the release her entry is refused.
- *What happened:* CR-1's page offers the second Mal as "Safe to phone", and the call confirms CR-1.
  It has serious warnings, but Cleo can release it with a reason, and (00123, X, 5) is then Pay.
- *The same entry also outlasts a fraud.* If it confirms a later CR-2, that has no serious warning.
  When CR-1 is marked fraudulent, CR-2 stays released, with no warning, and its account is Pay.

**2. One entry made while the clock is behind reorders Activity's earlier entries, for good.** Seen in
a scene.
- *Input:* CR-1 (Acme, X) is released at 9:00. Cleo loads (00123, X, 1250) at 9:01, and approves it at
  9:02. Ann records Dana's denial at 9:03. At 9:04 the clock is set back ten minutes, Ann writes a note
  on CR-1, and the clock is put right.
- *Right answer:* the denial, the approval, the loading and the release, in that order, wherever the
  note goes. Activity showed just that before the note. "Entries go by time, newest first", and those
  four were all done while the clock was right.
- *What happened:* approval (9:02), loading (9:01), note (8:54), denial (9:03), release (9:00), even
  an hour and a restart later. So the run reads as approved after the denial, which is the very
  question that the ticket wants Activity to answer. Setting it back three minutes does the same.

**3. If the clock is set back, a caller can add the contact whom they phone with no serious warning.**
Seen in a scene.
- *Input:* Ann enters CR-1 (Acme, X). Two minutes later the clock is set back five minutes. Bo adds
  Zed, 07700 900671, from "Signed contract", and confirms CR-1 with Zed. Cleo releases it with no reason.
- *Right answer:* the release is refused, as it is with a steady clock. NOTES.md gives a serious warning
  if the caller added the confirming contact after the request was entered.
- *What happened:* it's released. The only warning is mild, and false: "Zed was added less than 30 days
  before this request."

### For the owner to decide
Each of these was tried. All but the last two are as README.md or NOTES.md says, but could cost money.
- **One account in two forms.** Acme's change to GB82 WEST 1234 5698 7654 32 is marked fraudulent.
  Birch's released change to 12345698765432 stays Pay, with no warning, and its approved payments
  aren't in the fraud's list for a recall.
- **A fraud's number at another supplier.** A fraud for one supplier and a released request for Birch
  both name Pat, who then confirmed a change for Birch. That change stays released and Pay, and Pat
  stays "Safe to phone" there, with a caution.
- **One clerk can add a payee.** A second "Acme" with any account, under V200 beside V-200, is Pay at once.
- **A fraud's account as a first account** leaves its supplier off hold and out of the hold list. A run
  does stop it, so this matters only to someone who pays by the hold list.
- **Cancelling a downloaded run** takes its payments off the list for a recall, and nothing records
  that it was downloaded. The same file can also be approved twice, with no word about the first.
- **A request's text can show clerks the supplier's current account** in full, since only the new
  number is looked for. The new one is accepted as its contact's phone number.
- **A file that's cut off inside its last amount** is read as it stands, so a last line that ends in
  12, where the ledger had 1250.00, is Pay for 12.00.
- **Searching a run's lines for an IBAN** finds nothing if it's typed without spaces, as the file had it.

### What was tried, and held
- **Files:** mixed and lone line ends, byte order marks, Latin-1, UTF-16, NUL, broken quotes, a file
  joined to itself, a payment inside a quoted cell, and 2 MB of high bytes, commas, blank lines or
  combining marks. Each was refused or downloaded with its cells unchanged, in under a second.
- **Callers:** downloads by each role and a visitor, made-up cursors and ids, inviting a member again,
  16 approvals at once, one upload sent eight times and again after a kill, and 40 walks through
  Activity while six callers wrote 1,000 entries. No entry was skipped or repeated.
- **Pages:** lost replies to a load and an approval, a corrected file after a lost reply, a double
  click, Back while a dialog asks, a controller demoted with a run open, and sorting by amount.
- **Size:** a chain of 150 changes with a run of 5,000 lines. No step took over half a second.

## 2027-01-08, of f692350
A second review of the same code, which looked where the first didn't. Three more bugs, all seen on the
built server. The people, Acme and X are as above. Birch (V-200) was added after Acme, and has its own
Dana. Y is 11110011.

### Bugs, worst first
**4. The supplier search in "Enter a request" doesn't search, and Enter picks the wrong supplier.** Seen
in Chromium. It takes only two suppliers and ordinary typing.
- *Input:* Ann opens "Enter a request", types "Birch" in Supplier, and presses Enter. She fills in the
  rest, with account X, and presses "Enter and hold payments".
- *Right answer:* the list narrows to Birch, the request is Birch's, and Birch goes on hold. The field
  says "Search by name or vendor number".
- *What happened:* the list still had every supplier, with Acme highlighted, and Enter replaced "Birch"
  with "Acme (00123)". CR-1 was saved for Acme. The hold list had only Acme, and a run then had Acme as
  On hold and Birch as Pay.
- "V-200" and "zzz" pick Acme too. Only the whole label,
  "Birch (V-200)", picks Birch. With 10,000 suppliers, "V-9876" lists all 10,000, and Enter picks V-0.

**5. Correcting a request drops the serious warnings about a number that it gave.**
- *Input:* Ann enters CR-1 (Acme, X), naming Mal, 07700 900666. Bo adds that number from "Official
  register" and phones it, and Mal reads out Y. Cleo closes CR-1 as mistyped, and Ann enters CR-2 (Acme,
  Y), naming Mal again. Bo phones his own entry, and Mal reads out Y. Cleo releases CR-2 with no reason.
- *Right answer:* the release is refused. The number came from the request, and NOTES.md says that a
  second clerk's entry of such a number "carries a serious warning". Closing and entering again is its
  way to correct a request. The warning is given if Bo adds the number after CR-2 is entered.
- *What happened:* it's released, and a payment to Y is Pay. The only warnings are mild: "Mal was added
  less than 30 days before this request" and "The request names its own contact to phone".
- It's the same if both requests are for one account. Bo's call then gives CR-1 two serious warnings,
  that it gave the number and that the caller added it, and CR-2 has neither.

**6. An IBAN with the impossible check digits 99 is accepted, and hides a fraud's account.** Money is
lost only if the bank accepts it too.
- *Input:* Acme's request for GB02 WEST 1234 5698 7600 82 is marked fraudulent. Ann enters Birch's request
  for GB99 WEST 1234 5698 7600 82, Bo confirms it with Dana, and Cleo releases it with no reason.
- *Right answer:* the request is refused, as it is for other wrong check digits. NOTES.md asks for "an
  IBAN with the right check digits". Those run from 02 to 98, and this account's are 02.
- *What happened:* it's released with no serious warning. In one run, Birch's line with GB99 is Pay,
  and its line with GB02 is Fraud's account.

### For the owner to decide
Each of these was tried, and no rule forbids it.
- **Closing a denied request forgets the denial.** Dana denies a change to X, and Cleo closes it. The
  same request, entered again, has no warning of that. Another contact confirms it, and it's released
  with no reason.
- **A number that ends in a trusted one's seven digits counts as on file.** CR-1 names +234 803 946 0001,
  and Dana has 020 7946 0001. Ann, who entered CR-1, can add it again as from Dana, and it confirms CR-1.
- **Retiring a vouched entry doesn't undo the vouching.** Cleo retires Bo's entry of CR-1's number, as
  its source was fake. Ann can now add the number herself, and it confirms CR-1, with serious warnings.
  This is close to bug 1.
- **A clerk can test guesses at a request's account.** Entering the right one is refused with "CR-7
  already asks for that account". For an eight-digit number, only four digits are hidden.
- **A typo in an IBAN's first four characters can skip its check.** GB8WEST12345698765432 and
  GBB2WEST12345698765432 are accepted as domestic accounts. A correct IBAN that's pasted with narrow or
  thin spaces is refused as a typo.
- **A vendor number can hide a zero-width space.** So a second "Acme" can have what looks just like 00123.

### What was tried, and held
- **In Chromium:** adding a contact while the list of requests changes, renaming, changing a call's
  answer, Back and a reload with a call's dialog open, signing in again in the middle of a denial, a
  run's results changing twice while its approval asks, a server that stops and returns, searching the
  suppliers and requests, made-up addresses, and six screens at a phone's width.
- **Repeated phone numbers:** 9,000 random steps over 120 suppliers, with four numbers for each pair.
  Each verdict and denial held just what its preview listed, a denial was accepted just from those whom
  the page offered, and nothing panicked or hung.
- **Size:** 10,000 suppliers, 400 open requests for one account, and a chain of 300 contacts. The
  slowest screen took 1.4 seconds.
- **Starting:** data saved by the build at 823323b, from before payment runs, and an ADMIN_EMAIL that's a
  clerk's or an invited person's.
- **Odd input:** dates in the year 0, amounts of 60 digits, and formulas and NUL in vendor numbers.
- **Not tried:** backups, since `stet deploy docker` needs a tool that this copy of Stet lacks.
