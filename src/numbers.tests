test kept_zero {
  "007"       => "0"
  "0,007"     => "0"
  "\u{a0}-07" => "\u{a0}-0"
  "0"         => ""
  "-0"        => ""
  "107"       => ""
  "C-07"      => ""
}
