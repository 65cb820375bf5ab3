test split {
  ""             => [""]
  "a\nb\r\nc\rd" => ["a", "b", "c", "d"]
  "a\r\r\nb\n\r" => ["a", "", "b", "", ""]
  "\u{feff}a\n"  => ["a", ""]
}
