import ./testing/helpers { store_of }

// What a quoted sentence changes in the start of a source, or none if they aren't alike.
fn changes(quoted: Str, source: Str) -> Text? {
  (store, quote) = (store_of(["{source}\n"]), "{quoted}\n")
  found = try find(store, quote, true, 0, Span { start: 0, end: source.size + 1 })
  found.changes
    .map(change => concat([change.original.trim(), ">", change.quoted.trim()]).utf8_lossy())
    .join("; ")
}

test changes {
  "Total: $50", "Total: $50\nThanks"               => ""
  "Total: $80", "Total: $50\nThanks"               => "$50>$80"
  "$80", "$50"                                     => "$50>$80"
  "4 May", "3 March"                               => "3 March>4 May"
  "By Monday.", "By Friday. Or never."             => "Friday.>Monday."
  "It was €1 500 in all.", "It was €500 in all."   => "€500>€1 500"
  "It was €1 500", "It was €1\nPay me."            => ">500"
  "I pay $9 by 4 May 2028.", "I pay $5 by 3 March 2027." => "$5>$9; 3 March 2027.>4 May 2028."
  "I pay ninety pounds.", "I pay forty pounds."    => "forty>ninety"
  "Total: $40", "$40 is all that I have."          => none
  "Yes.", "No."                                    => none
  "Tax: $3", "Shipping: $15"                       => none
  "I will never pay that.", "I will send it back." => none
}
