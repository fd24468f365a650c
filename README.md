# wylie

A library for Rust programs that converts between Wylie and Tibetan script. SPEC.md says what it's for.
