//! Calls the library as a catalog program would.
use stet_wylie::{
    classical_tables, standard_sanskrit_tables, stet, BadEntry, Concern, Doubt, Table,
    Transliterator,
};

fn classical_only() -> Transliterator {
    Transliterator::new(&classical_tables().unwrap()).unwrap()
}

#[test]
fn a_syllable_comes_apart() {
    let parts = classical_only().parts("bsgrubs").unwrap().unwrap();
    assert_eq!([parts.prefix, parts.superscript, parts.root, parts.vowel], ["b", "s", "g", "u"]);
    assert_eq!(parts.subscripts, ["r"]);
    assert_eq!(parts.endings, ["b", "s"]);
}

#[test]
fn a_bad_entry_arrives_as_its_own_type() {
    let mut tables = classical_tables().unwrap();
    tables.stacks.push("rq".into());
    let Err(stet::Error::Failed(bad)) = Transliterator::new(&tables) else {
        panic!("the entry wasn't refused");
    };
    assert_eq!(bad, BadEntry { table: Table::Stacks, entry: "rq".into() });
}

#[test]
fn spans_slice_rust_strings() {
    let page = "[ཀ་1] bkra gkar";
    let converted = classical_only().to_tibetan(page).unwrap();
    let [note] = &converted.notes[..] else { panic!("expected one note") };
    assert_eq!(note.concern, Concern::Doubtful(Doubt::UnlistedPrefix("g".into())));
    assert_eq!(&page[note.source.start..note.source.end], "gkar");
    assert_eq!(&converted.text[note.output.start..note.output.end], "གཀར");
    assert_eq!((note.line, note.column), (1, 12));
}

#[test]
fn threads_share_one_transliterator() {
    let converter = &classical_only();
    std::thread::scope(|scope| {
        for (wylie, tibetan) in [("g.yag", "གཡག"), ("gyag", "གྱག"), ("bsgrubs", "བསྒྲུབས")]
        {
            scope.spawn(move || {
                for _ in 0..1000 {
                    assert_eq!(converter.to_tibetan(wylie).unwrap().text, tibetan);
                    assert_eq!(converter.to_wylie(tibetan).unwrap().text, wylie);
                }
            });
        }
    });
}

/// A volume of the canon has some 300,000 syllables. This has a million.
#[test]
fn several_volumes_make_the_round_trip() {
    let line = "[12a]sangs rgyas chos dang tshogs kyi mchog rnams kund la/_/\n";
    let (converter, wylie) = (classical_only(), line.repeat(100_000));
    let tibetan = converter.to_tibetan(&wylie).unwrap();
    assert_eq!((tibetan.notes.len(), tibetan.asides.len()), (100_000, 100_000));
    assert_eq!(tibetan.notes[99_999].line, 100_000);
    assert!(converter.to_wylie(&tibetan.text).unwrap().text == wylie);
}

/// Any of these would take hours if its time were quadratic.
#[test]
fn long_runs_of_one_thing_make_the_round_trip() {
    let converter = classical_only();
    let asides = ["[\n", "[", "]", "@", "@1", "[@1a", "[[1a]", "[[]", "[[\n]"];
    for unit in asides.into_iter().chain(["g", "g+", "ga", "\\", "ག", "\u{0FB1}", "གི", "ཊ", "q "])
    {
        let page = format!("ག{}", unit.repeat(300_000));
        converter.to_tibetan(&page["ག".len()..]).unwrap();
        let wylie = converter.to_wylie(&page).unwrap().text;
        assert!(converter.to_tibetan(&wylie).unwrap().text == page, "{unit}");
    }
}

#[test]
fn a_marker_is_found_at_any_depth_of_a_note() {
    for (inside, notes) in [("torn", 0), ("3a", 1)] {
        let page = format!("{}{inside}{}", "[".repeat(1_000_000), "]".repeat(1_000_000));
        assert_eq!(classical_only().to_tibetan(&page).unwrap().notes.len(), notes);
    }
}

/// One long word, one long passage or many short ones would each take hours in quadratic time.
#[test]
fn long_runs_of_sanskrit_make_the_round_trip() {
    let mut tables = classical_tables().unwrap();
    tables.sanskrit = standard_sanskrit_tables().unwrap();
    let converter = Transliterator::new(&tables).unwrap();
    for (unit, passages) in [("d+hI", 1), ("oM ma ", 1), ("[1a]phaT/", 300_000)] {
        let page = unit.repeat(300_000);
        let there = converter.to_tibetan(&page).unwrap();
        let back = converter.to_wylie(&there.text).unwrap();
        assert_eq!((there.notes.len(), there.passages.len()), (0, passages), "{unit}");
        assert_eq!((back.notes.len(), back.passages.len()), (0, passages), "{unit}");
        assert!(back.text == page, "{unit}");
    }
}

/// Each wrap looks ahead for a blank line, which mustn't take quadratic time.
#[test]
fn a_million_wrapped_lines_get_their_tshegs() {
    let converter = classical_only();
    let there = converter.to_tibetan(&"chos\r\n".repeat(1_000_000)).unwrap();
    assert!(there.text == "ཆོས་\r\n".repeat(999_999) + "ཆོས\r\n" && there.notes.is_empty());

    for page in ["ཆོས\n".repeat(1_000_000), format!("ཆོས\n{}ཆོས", "\t".repeat(1_000_000))]
    {
        let wylie = converter.to_wylie(&page).unwrap().text;
        assert!(converter.to_tibetan(&wylie).unwrap().text == page);
    }
}

#[test]
fn a_million_brackets_marks_or_spaces_follow_the_same_rules() {
    let (converter, many) = (classical_only(), |unit: &str| unit.repeat(1_000_000));
    let closed = converter.to_tibetan(&format!("ka{} ga", many(")"))).unwrap();
    assert!(closed.text == format!("ཀ{}་ག", many("༽")));

    let underlined = converter.to_wylie(&format!("ཀ{}", many("ས\u{0F37}"))).unwrap();
    assert!(underlined.text == format!("ka{}", many("sX")));

    let slip = converter.to_tibetan(&format!("{}[{}1]", many("\r"), many(" "))).unwrap();
    let [note] = &slip.notes[..] else { panic!("expected one note") };
    assert_eq!((&note.concern, note.line), (&Concern::LikeMarker, 1_000_001));
}
