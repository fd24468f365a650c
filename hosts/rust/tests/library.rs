//! Calls the library as a catalog program would.
use stet_wylie::{classical_tables, stet, BadEntry, Table, Transliterator};

fn standard() -> Transliterator {
    Transliterator::new(&classical_tables().unwrap()).unwrap()
}

#[test]
fn a_syllable_comes_apart() {
    let parts = standard().parts("bsgrubs").unwrap().unwrap();
    assert_eq!([parts.prefix, parts.superscript, parts.root, parts.vowel], ["b", "s", "g", "u"]);
    assert_eq!(parts.subscripts, ["r"]);
    assert_eq!(parts.endings, ["b", "s"]);
}

#[test]
fn a_bad_entry_arrives_as_its_own_type() {
    let mut tables = classical_tables().unwrap();
    tables.stacks.push("rq".into());
    let Err(stet::Error::Failed(bad)) = Transliterator::new(&tables) else {
        panic!("the entry wasn't refused");
    };
    assert_eq!(bad, BadEntry { table: Table::Stacks, entry: "rq".into() });
}
