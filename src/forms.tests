test "invisible characters make no difference to a name, wherever they are" {
  hidden = each("\u{ad}", "\u{200b}", "\u{200e}", "\u{202a}", "\u{2060}", "\u{3164}", "\u{feff}")
  at = each(0..=7)
  expect read_name("Tan Lim"[..at] + hidden + "Tan Lim"[at..]) == "Tan Lim"
  expect read_name("{hidden} Tan {hidden} Lim") == "Tan Lim"
}

test "a name has something that can be seen" {
  expect read_name(
    each("\u{200b}", "\u{2060} \u{feff}", "\u{200d} \u{200c}", "\u{fe0f}")
  ) fails BadField { .. }
}

test "joiners and variation selectors are kept, since they change how a name is written" {
  name = each("葛\u{e0100}", "ஸ்\u{200c}ரீ", "Tan 👨\u{200d}👩\u{200d}👧")
  expect read_name(name) == name
}
