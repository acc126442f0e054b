# Certificate of Service

This web page is for a legal assistant who has to certify that a court paper was sent to everyone
entitled to a copy. It works out who must receive each paper, through which lawyer and by what method,
and when each reply falls due. It finds missed parties, copies sent to former lawyers and sealed
attachments in the wrong hands. Once those are put right, it writes the certificate. It keeps what was
filed, and writes an amended certificate when that no longer holds.

The court and its rules are made up, so check your own court's before you rely on a date. The page is
written in Stet, whose pages are experimental, and it has only been tried in Chromium.

## Running it

You need Stet, and Node 22.15 or later. Run this in the project's folder, and open
http://127.0.0.1:8080.

    stet run --watch

The page needs no account, and it sends nothing anywhere. Your case stays in your browser.

- **Papers** says what's wrong and what to send, and draws each party's lawyers, copies and deadline.
  If a copy comes back, edit its delivery and tick **Came back undelivered**. If counsel agree on more
  time to reply, press **Add extension** in the party's row.
- **People** has the parties, the lawyers' dates of acting and the consents to email. It says whom to
  serve on any day.
- **Calendar** has the closed days, which you can change, and every deadline. Above the deadlines it
  names each party that has none because it hasn't been served, on any paper that needs a reply.
- **Rules** explains the court's rules.
- The **Case** menu starts a case, saves one to a file or opens one.

## An example

A first visit opens on a sample case, whose Motion to Compel Inspection has three mistakes. Glenn
Okafor's copy went to his former lawyer, Hattie Lindqvist was sent nothing, and sealed Exhibit C went to
Celia Park, whose client isn't cleared for it. These steps put them right, on any day from January 7, 2027.

1. Under **Send today**, press **Record** beside Daniel Voss. Set **Sent on** to January 6, 2027, choose
   **Courier**, and press **Save**. Exhibit C is already ticked.
2. Press **Record** beside Hattie Lindqvist. Set **Sent on** to January 6, 2027, choose **Mail**, and
   press **Save**.
3. Press **Mark retrieved**. Set **Returned or destroyed on** to January 7, 2027, and press **Save**. The
   page now says "Ready to certify."
4. Press **Certificate**. It discloses that Exhibit C went in error to Celia Park, and it gives the
   deadlines below. You can print it, copy it or download it.
5. Set **Signed on** to January 7, 2027, and press **Mark as filed**. The motion is now **Filed**.

| Party | How it was served | Reply due |
|-|-|-|
| Tidewater Cold Storage | Through Priya Raman, by hand on January 4 | Tuesday, January 19, 2027 |
| Glenn Okafor | Through Daniel Voss, by courier on January 6 | Thursday, January 21, 2027 |
| Brightline Refrigeration | Through Celia Park, by mail on January 5 | Friday, January 22, 2027 |
| Hattie Lindqvist | Directly, by mail on January 6 | Monday, January 25, 2027 |

Each party has 14 days from when its service was complete. Tidewater's would end on a holiday and
Lindqvist's on a Saturday, so those two move to the next open day.

## What must always hold

The first three are the rules of the brief, [SPEC.md](SPEC.md).

- No certificate is made unless every entitled party is covered by a delivery that was valid on the day
  it was made.
- One delivery to a shared lawyer covers exactly the entitled parties that the lawyer then represented.
- Deadlines follow the case's calendar, and never land on a closed day, even by agreement.
- No certificate is made while sealed material has gone astray, or to someone not cleared, and hasn't
  been retrieved.
- No later change to people or clearances hides a retrieval, or makes retrieved material count as served.
- A copy that came back serves nobody and starts no deadline.
- Each entitled party, on each paper that needs a reply, is on the Calendar: listed, counted as outside
  it, or named as not served.
- An extension moves only its own party's deadline on its own paper, and never makes it earlier.
- An extension never changes a certificate's words, or whether a paper is Filed.
- A filed certificate's words never change, whatever is edited afterwards, in any tab.
- A paper is never shown as Filed when its latest filing no longer holds.
- The page never files, saves or answers with a day or a party other than what its fields show.
- No form silently undoes a change made in another tab.

## The court's rules

The brief leaves the sample court's rules open, so these are this page's choices. Sealed material is
*retrieved* when it has been returned or destroyed. A copy *comes back* when it wasn't delivered.

1. Every party in the case on the paper's date is owed a copy, apart from its filers.
2. A party is served through any one lawyer acting for it on the day of delivery, or directly if
   none is. First and last days both count.
3. One delivery to a lawyer covers exactly the entitled parties that the lawyer acts for that day.
4. A copy can't be older than the paper. Email needs the recipient's own consent, in force that day
   and for that address, and can't carry anything sealed.
5. A sealed attachment may go only to a filer, a party cleared for it, or a lawyer then acting for
   one of those. If it goes to anyone else, it has *leaked*. A clearance counts for nothing if the
   party's last day in the case is before the paper's date. A cleared party isn't served until one copy
   has all that it's cleared for, and none of that has been retrieved. A sealed copy that has gone
   astray serves nobody, and all that's sealed in it has leaked.
   - By mail or courier, it's astray if its address differs at all from the recipient's on record,
     unless the assistant confirms on that delivery that the address is the recipient's. That's never
     ticked for them, and is for one recipient at one address. A confirmed copy is judged like any
     other, so it still leaks if its recipient isn't cleared.
   - By email, it's astray if the recipient has never given that address in a consent. That can't be
     confirmed.
6. Service is complete at once by hand or email, a day later by courier and three days later by mail.
   The time to reply runs from the first service to be complete.
7. That time is 21 days for a pleading, 14 for a motion, 30 for a discovery request and 5 court days
   for an opposition. A notice needs no reply. A deadline on a closed day moves to the next open one,
   and none is given if the case's calendar doesn't reach it. A new case starts from the supplied
   calendar, for 2026 to 2028, unless **Keep this calendar** is ticked in its form. That starts
   unticked when leaving the sample, which is any case with the sample's caption, and ticked otherwise.
8. There's a certificate only if someone is entitled, all who are have been served, no delivery is
   dated after today or has a blank address, and any leaked material has been retrieved. It discloses
   such leaks. It also gives the recipient, method, address and both days of every copy that came back.
9. A copy by mail, courier or email can be marked **Came back undelivered**, on a day from its sending
   to today, and the mark can be removed. A hand delivery can't be marked. The copy stays on record
   but serves nobody, so each deadline runs from the first other valid copy to be complete. Coming
   back isn't a retrieval, and the copy leaks just as it did. **Send today** gives each copy's
   addresses, and warns of one that this paper has come back from, whoever it was for and whether or
   not its letters A to Z are capitals. Sending there again still counts.
10. A certificate can be marked as filed, and is then kept word for word as shown, with the case and in
    its file. **Signed on** starts as today. It can't be after today, or before any of the paper's
    deliveries, retrievals or earlier filings, or the day a copy came back. A paper with a filing
    can't be deleted. Only the latest filing can be unmarked, after a warning.
11. A paper is **Filed**, and offers no further certificate, while its latest filing holds. That's while
    it has no problems, and a fresh certificate would agree with the filing on:
    - the paper's title, date and filers, and which parties are owed a copy;
    - each party's recipient, method, day, address and deadline, and the sealed attachments that it was
      owed and sent;
    - the leaks and undelivered copies disclosed, with their details.

    A changed name, firm, role, caption or signer is no difference, and nor is a new sealed attachment
    that nobody is owed. Nor is a spare copy that's complete no earlier, so of two that are complete on
    the same day, the one that was filed is cited. Renaming a sealed attachment that a filing says was
    sent is a difference, since the court knows it only by that name.
12. Otherwise the paper says that its filing no longer holds. It shows its problems or, with none, is
    **To amend** and shows each difference, old beside new. It then offers a First Amended Certificate
    of Service, then a Second, and so on. That meets every rule for a certificate, gives the date of
    the one it replaces, states each difference from that one, and gives the whole service afresh.
    Earlier ones stay readable, and are marked as superseded outside their text. If the differences
    go away, the paper is Filed again. The Calendar always gives the current deadlines.
13. A party whose reply has a due date can be given an extension on that paper. It's one day,
    **Extended to**, in the past or the future, and it can be changed or removed. The form refuses an
    empty day, and one that isn't later than the party's ordinary deadline, which is rule 7's.
    - The reply is then due on the agreed day, in the party's row, on its timeline and in the
      Calendar, whose table marks it **Extended**. The row says that it was extended by agreement, and
      still explains the ordinary deadline.
    - As with any deadline, it moves to the next open day if the agreed one is closed, and none is
      given if the case's calendar doesn't reach it. The row says so, and gives the agreed day.
    - If the ordinary deadline comes to be on the agreed day or after it, the ordinary one applies,
      and the row says that the extension has no effect.
    - A party with no ordinary deadline has no extended one. Its extension is kept, and applies again
      when it has one.
    - A certificate gives the ordinary deadline, so an extension is no difference from a filing.
    - Deleting a paper or a party deletes its extensions.

## Keeping the record

### Deliveries and addresses

A mistaken delivery can be recorded, since it happened, but one dated after today can't. Today is the
date in the device's time zone.

A delivery keeps the address that it went to, and the form points out one that isn't on record. Only one
address is on record for each person, with no history. So changing it makes earlier sealed copies to
the old one need confirming, under rule 5.

Service and deadlines are always worked out afresh. So correcting a date or the calendar changes earlier
papers' deadlines too, though not what their filings say.

### Retrieving sealed material

A retrieval is of the material that the form showed as leaked when its day was entered, and from
whoever then had it. That material stays retrieved, whatever later happens to addresses, lawyers or
clearances. It's still shown, and is disclosed as it was. That copy serves no party that's cleared for
any of it, though it may serve others. Removing the retrieval's day ends this, and so does unticking the
attachment, which says that it was never sent.

A leak has to be marked retrieved again in these cases, and what was retrieved stays marked meanwhile.

- More turns out to have leaked, by any correction and in any tab. The leak is then open until all of it
  is marked, or the rest is corrected away. A delivery has one day of retrieval, so the new day is given
  for all of it.
- The delivery is corrected to have gone to someone else, or loses a confirmation that it needed.

Changing an address on record, confirming one, or filling in a blank one with the recipient's doesn't
move the copy, so its retrieval stands unless more has leaked. Confirming the address of a recipient who
isn't cleared puts their name in the disclosure.

### Fields that aren't finished

- A paper's form isn't saved while **Filed by** or **Cleared to see it** holds text that hasn't been
  picked. It keeps its entries, and says which text to pick or erase.
- People names nobody to serve while **Whom to serve on** doesn't hold a whole, real day.
- While **Signed on** doesn't hold a whole, real day, or rule 10 refuses that day, a sentence says why.
  The certificate then has no date and can't be filed, and Print, Copy text and Download are off.

### Working in two tabs

A form's Save and Delete are refused if another tab has changed or deleted what it edits since it
opened. The form says so, and keeps its entries. Changes to other records don't stop it, so a paper's
form still saves after a delivery was recorded elsewhere, and keeps that delivery.

Deleting a paper takes its deliveries and extensions, deleting a party takes its extensions, and
starting or opening a case takes everything, so those are refused if any of that has changed. Every form
is refused if the case's title, number or court has changed, since that may be a different case.

A certificate that's open follows other tabs' changes, and is filed as it then reads. It closes if
another tab files it. Unmarking is refused if the paper's filings have changed since the warning opened.

### Saving and Undo

The browser keeps one case at a time. It has room for about 5 MB, and a filing takes about 400 bytes for
each party served. The page asks before it's left with a form open, or with changes that the browser had
no room to store. A case with a party or a lawyer whose name is empty, or only spaces, is refused as
damaged.

Undo goes back 100 changes, until the page is reloaded or another tab makes a change. Undo, Redo, New
case and Open a case put a whole case in place, so they can take away a filing or an extension like
anything else.

### Cases that an earlier release saved

Cases are saved as version 5. Every earlier version opens, and once it's saved again, no earlier release
can read it.

- In versions 1 to 4, a retrieval has only its day. It's taken to be of whatever counts as leaked when
  the case is opened, which may be nothing.
- Versions 1 to 3 open with no extensions, and versions 1 and 2 with nothing filed or undelivered.
- Version 1 is from before the rules on stray post and lapsed clearances. Its sealed post to an address
  that isn't on record needs confirming, and any leak that those rules widen is reopened.

## Known limits

- The warning in rule 9 misses an address that has an accented letter in the other case, such as Ñ for ñ.
- An email address with an accent can't be given a consent.
- The Calendar's search doesn't find weekdays or "Extended".
- Opening the court on Saturdays opens December 25, 2027, since the supplied calendar closes only the
  Friday on which Christmas is observed.
- A hand delivery, or post with nothing sealed, counts at any address.
- Sealed material is still advised for a party that left the case after the paper's date.
- One press can delete a party that a filing names, or a delivery with an open leak.
- Pressing Enter in **Filed by** can add a filer.
- Two tabs that save at the same instant lose one change, without warning.
- A tab that couldn't store a change is cut off once another tab saves. It then shows none of that tab's
  changes, and stores none of its own.
- A stored case that can't be read can't be got back from the page.

## What's proved

These hold for any parties, dates, deliveries and calendar. They're proved against a second statement
of the rules, whose files are listed under [The code](#the-code). A copy is *valid* if the rules above
let it count. That doesn't mean that it went to the right address, which only matters for email and
sealed post.

### Service and certificates

- A certificate is made exactly when rule 8 is met. It lists exactly the entitled parties, each with
  the first valid copy to be complete.
- It lists every copy that leaked under rule 5, and every copy that came back.
- It lists every copy with material that's marked as retrieved, and such a copy serves no party that's
  cleared for that material.
- A copy that came back serves nobody and starts no deadline. It leaks just as it would otherwise.
- A valid delivery to a lawyer covers exactly the entitled parties that the lawyer then acted for.
- Every missed party and every leak that hasn't been retrieved is found, with no false alarms. A copy
  is said to have gone to an entitled party's former lawyer exactly when it did.
- The advice on what to send names exactly the missed parties. Each copy, sent on the day advised by
  any of the methods offered, serves the parties named and leaks nothing.
- The delivery form's check passes no day of sending, retrieval or coming back that's after today.

### Deadlines

- An ordinary deadline is the day that rules 6 and 7 give on the case's calendar, and is never a
  closed day. It's withheld exactly when the count goes outside the calendar.
- If a later day is agreed, the reply is due on it, or on the next open day. It's withheld exactly when
  the calendar has no such day. No extension makes a deadline earlier, or gives one to a party that
  has no ordinary deadline.
- The extension form's check passes exactly the days that are later than the ordinary deadline.
- The Calendar's list has each served party's deadline once, and nothing else. It marks just those that
  an extension moved, and the count of those outside the calendar is right. Apart from extensions,
  its days are the ones that a fresh certificate gives.
- On a paper that needs a reply, each entitled party is in that list, is counted as outside the
  calendar, or is named as not served. Nobody is named who has been served, or on a notice.

### Filings

- A paper is Filed only if it has no problems, and its latest filing's facts are all still true. Those
  are the facts in rule 11, which are kept beside the filing's words.
- When that's so, it's Filed, and no further certificate is offered. Otherwise one is offered exactly
  when the paper has no problems and rule 10 allows the day, and its facts are true. This leaves out a
  filing that lists a party twice, which only a file that was edited by hand can have.
- A certificate's words and facts are the same whatever extensions the case has.

### Changes

These hold for any change to a case, short of replacing all of it.

- A change is refused exactly when it would name something that isn't there, use an id twice, leave a
  party or a lawyer with no name, a paper with no filer or the court with no open weekday, have a copy
  come back that was handed over or not yet sent, or delete a paper that has a filing. That the records
  fit together is checked on every change and every load, and that check is proved right.
- A change makes the edit that was asked for. It leaves every other record as it was. A longer
  calendar leaves the days that it already had open or closed.
- Every filing stays on its paper, word for word, unless it's the latest and is unmarked.
- Every extension is kept, unless it's changed or removed, or its paper or its party is deleted.
- Setting or removing an extension moves no other deadline, and changes nothing that decides whether
  a paper is Filed.
- Leaked material counts as retrieved only if the change reports it so, or it had already been retrieved
  from the same hands on the same day. Whose hands those are goes by the addresses on record before
  the change.
- Retrieved material stays marked, on the same day and from the same hands, through any change but one
  to that delivery. It stays marked through that too, while it's enclosed and has a day of retrieval.
- A form undoes nothing that was stored while it was open: no change to a party, lawyer, paper,
  delivery, extension, closed date or caption, and no marking or unmarking of a filing. If nothing was
  stored meanwhile, it's refused only as any change would be.
- Nothing is filed if the people, the calendar or the paper have changed since the certificate was
  last drawn.

### Old cases

- Converting a paper from version 1 keeps just those retrievals that account for all that now leaks. The
  paper is otherwise as it was.
- Converting a paper from version 4 leaves it with the same leaks, to the same readers, and each copy
  serves the parties that it did. Its filings are as they were.

### Where the proofs stop

- They end at the values that the screens are given, and begin at the change that a form sends. So it
  isn't proved that a form sends what you entered, or gives its check the right case, deadline and date
  for today.
- They don't cover the browser's storage.
- A case that's put in place whole, as by Undo or from a file, comes with its retrievals, dates, filings
  and extensions as they are. A file that was edited by hand may also have blank titles or addresses on
  record, which no form allows.
- Certifying and changing a case are proved never to crash. The rest is proved to be right whenever it
  gives an answer.

The compiler also checks that none of the page's own code uses the network.

## What's only tested

- All that's shown is only tested, which is the certificate's wording, the explanations, the timelines,
  the Calendar's month and table, and the printout. Page tests read these back, and compare them with
  answers worked out by hand. The example above is one of them.
- Tests check that a filing's words say the same as the facts kept with it, and which differences are
  listed. It's proved whether there are any.
- They check the addresses and the warning in Send today, and that its advice saves a copy where a lawyer
  is shared.
- They check the dates of the holidays, that a longer calendar gains the whole year with its holidays,
  and which calendar a new case starts from.
- They check whether saving a delivery puts its retrieval down as from the recipient or from a stray
  address, and that a confirmation is only made by ticking it.
- They check, with real keys, that date fields go by the day that they show, and that text which hasn't
  been picked stops a paper's form.
- They check that changes to other records don't stop a form, and that a form doesn't undo another tab's
  change to the weekdays or the calendar's years.
- They check today's date east and west of UTC, across midnight, and after a device wakes or its clock is
  changed. The page reads the clock at each press, before printing, and every half minute.
- They check that opening an old case runs the conversions for its version.
- They also cover the forms, Undo, saving and loading, files, two tabs at once, full storage, a killed
  browser, and fitting a phone.

## The code

    stet prove             # proves the claims
    stet test              # runs the tests, which need Chromium
    stet test --scripts    # also runs test/, which needs Python, to kill the browser and move its clock

The code is in site/src. The folder rules/ has the rules and their claims, with no page in them. Beside
it, words/ makes the sentences, timeline/ the timelines, forms/ the dialogs and views/ the screens. The
open case is in store.stet.

These files in rules/ state the rules a second time, for the prover. They may look like the code that
they check, but must never be merged with it.

| File | What it states |
|-|-|
| rulebook.stet, and the end of calendar.stet | Service, leaks, certificates and deadlines |
| filing_rules.stet | Filing and amending |
| soundness.stet | When a case's records fit together |
| change_rules.stet | Which changes are accepted, and what each one edits |
| retrieval_rules.stet | What a change may do to a retrieval |
| conflict_rules.stet | What a form leaves alone of another tab's work |
| old_case_rules.stet | What the conversions in old_cases.stet do |

Each file of tests is named for its module or its subject. The page's tests share the steps in
pages.tests, and the rules' tests share the small case in rules/fixtures.tests. If you change a type
that's saved, run `stet accept` and commit what it writes in saved/.

The page uses Stet's look, data_table, dialog, tabs, menus, toasts, tooltips, MultiSelect, uploads,
undo and icons. The rows that hold timelines are lists and not data tables, since they share one axis
and have nothing to sort. It leaves out zoomable and panes, since each timeline is scaled to fit and
the layout has nothing to resize, and shortcuts, since few commands work outside a form. It leaves
out diff_view, since an amendment compares facts and not words, and a new name isn't a difference.
