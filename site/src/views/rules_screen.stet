// The sample court's rules, for people to read. Their numbers match those in README.md and rules/.
import ../rules/paper { Kind, Method }
import ../words/names

pub view RulesScreen() {
  <article class="sheet rules">
    <hgroup>
      <h2>"Rules of service"</h2>
      <p>"These belong to a made-up court. Check your own court’s before you rely on a date."</p>
    </hgroup>
    <ol>
      <Rule title="Who is entitled">
        "Every party that is in the case on the paper’s date is owed a copy, apart from those who filed it."
      </Rule>
      <Rule title="Through whom">
        "A party is served through any one lawyer who is acting for it on the day of delivery, or directly if none is. A lawyer’s first and last days both count."
      </Rule>
      <Rule title="Shared lawyers">
        "One delivery to a lawyer covers exactly the entitled parties that the lawyer acts for on that day."
      </Rule>
      <Rule title="Methods">
        "A copy goes by hand, courier or mail, on or after the paper’s date. It may go by email only to an address for which the recipient’s own consent is in force that day, and only if nothing sealed is enclosed."
      </Rule>
      <Rule title="Sealed attachments">
        "A sealed attachment may go only to a filer, to a party that is cleared for it, or to a lawyer who is then acting for one of those. A clearance counts for nothing if the party’s last day in the case is before the paper’s date. A cleared party isn’t served until one copy includes every sealed attachment that it’s cleared for."
        <p>
          "A sealed copy has gone astray if it’s sent by mail or courier to an address that differs at all from the recipient’s on record, unless you confirm on that delivery that the address is theirs. So changing an address on record makes earlier sealed copies to the old one need confirming. A sealed email has gone astray if the recipient has never given its address in a consent, and it can’t be confirmed. A stray copy serves nobody, and all that’s sealed in it has leaked."
        </p>
      </Rule>
      <Rule title="When service is complete">
        "The time to reply runs from the first service to be complete."
        <dl>
          for method in Method.all {
            <div><dt>{method.label}</dt><dd>{completion(method)}</dd></div>
          }
        </dl>
      </Rule>
      <Rule title="Time to reply">
        "Counting begins on the day after service is complete. Court days leave out every closed day. If the last day is closed, the reply is due on the next open one. A new case starts from the supplied calendar, unless “Keep this calendar” is ticked in its form."
        <dl>
          for kind in Kind.all {
            <div><dt>{kind.label}</dt><dd>{names.time_to_reply(kind)}</dd></div>
          }
        </dl>
      </Rule>
      <Rule title="The certificate">
        "Service is certified only once every entitled party has been served, and every delivery has an address. Sealed material that went astray or to the wrong person must first be returned or destroyed, and the certificate discloses it."
      </Rule>
      <Rule title="Copies that come back">
        "A copy by mail, courier or email can be marked “Came back undelivered”, on a day from its sending to today, and the mark can be removed. A hand delivery can’t be marked. The copy stays on record but serves nobody, so each deadline runs from the first other valid copy to be complete."
        <p>
          "Coming back isn’t a retrieval, since the envelope may have been opened, so the copy leaks just as it did. “Send today” warns of an address that the paper has come back from, but sending there again still counts. A certificate discloses every copy that came back, with its recipient, method, address and both days."
        </p>
      </Rule>
      <Rule title="Filing">
        "A certificate that’s marked as filed is kept word for word, with the case and in its file. It can’t be signed after today, or before any of the paper’s deliveries, retrievals or earlier filings, or the day a copy came back. A paper with a filing can’t be deleted, and only its latest filing can be unmarked."
      </Rule>
      <Rule title="While a filing holds">
        "A paper is “Filed”, and offers no further certificate, while it has no problems and a fresh certificate would agree with its latest filing. They must agree on the paper’s title, date and filers, and which parties are owed a copy; on each party’s recipient, method, day, address, sealed attachments and deadline; and on the leaks and undelivered copies disclosed, with their details."
        <p>
          "A changed name, firm, role, caption or signer is no difference. Nor is a spare copy that’s complete no earlier, or a new sealed attachment that nobody is owed. Renaming a sealed attachment that was sent is a difference, since the court knows it only by that name."
        </p>
      </Rule>
      <Rule title="Amending">
        "A paper whose filing no longer holds shows its problems or, with none, is “To amend”. It offers a First Amended Certificate of Service, then a Second, and so on. That meets every rule for a certificate, gives the date of the one it replaces, states each difference from that one, and gives the whole service afresh. Earlier ones stay readable, marked as superseded. If the differences go away, the paper is “Filed” again. The Calendar always gives the current deadlines."
      </Rule>
      <Rule title="Agreed extensions">
        "A party whose reply has a due date can be given an extension on that paper, to a day that’s later than its ordinary deadline, which is the one that these rules give. It can be changed or removed. The reply is then due on the agreed day, or on the next open one if that’s closed, and no day is given if the calendar doesn’t reach it. No other party’s or paper’s deadline moves."
        <p>
          "If the ordinary deadline comes to be on the agreed day or after it, the ordinary one applies. A party with no ordinary deadline has no extended one, but its extension is kept, and applies again when it has one. A certificate gives the ordinary deadline, so an extension is no difference from a filing. Deleting a paper or a party deletes its extensions."
        </p>
      </Rule>
    </ol>
    <section>
      <h3>"Correcting the record"</h3>
      <p>
        "A form’s Save and Delete are refused if another tab has changed or deleted what it edits since it opened. Changes to other records don’t stop it, apart from the case’s title, number or court, which may mean that it’s a different case."
      </p>
      <p>
        "A retrieval is of the material that had leaked when it was entered. That stays returned or destroyed, whatever later happens to addresses, lawyers or clearances. It’s still disclosed, and that copy serves no party that’s cleared for it. Removing the retrieval’s day ends this. If more turns out to have leaked, or the delivery is corrected to have gone to someone else, it has to be marked retrieved again."
      </p>
    </section>
  </article>
}

view Rule(title: Str, children: view()) {
  <li><h3>{title}</h3>children()</li>
}

fn completion(method: Method) -> Text {
  days = Int(method.days_in_transit)
  if days == 0 { "same day" } else { "{days.with_noun("day", "days")} later" }
}
