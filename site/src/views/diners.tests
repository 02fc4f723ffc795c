fn remark_at(gap: Int) -> Text {
  memory = Recipe { chili: 100 + gap }
  remark(Party { from: :old_well, memory, plates: 0 }, recognition(memory, Recipe {}))
}

test remark_at {
  0  => "Just like in Old Well!"
  13 => "Just like in Old Well!"
  20 => "This reminds me of Old Well."
  27 => "Not quite what I had in Old Well."
  28 => "It was different in Old Well."
  41 => "It was different in Old Well."
  42 => "Same sign as Old Well? Fraud!"
}
