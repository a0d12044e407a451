test isolate {
  "Ann"                  => "Ann"
  "Ayşe 山田 🙂"         => "Ayşe 山田 🙂"
  "דנה"                  => "\u{2068}דנה\u{2069}"
  "API ليلى"             => "\u{2068}API ليلى\u{2069}"
  "\u{202e}Ann"          => "\u{2068}\u{202e}Ann\u{2069}"
  "\u{2069}דנה"          => "\u{2068}דנה\u{2069}"
  "א\u{2067}ב"           => "\u{2068}א\u{2067}ב\u{2069}\u{2069}"
  "א\u{2066}API\u{2069}" => "\u{2068}א\u{2066}API\u{2069}\u{2069}"
  "א\u{2029}ב"           => "\u{2068}א ב\u{2069}"
}
