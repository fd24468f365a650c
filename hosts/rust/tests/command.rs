//! Runs the built caller on files.
use std::{ffi::OsStr, fs, path::Path, process::Command};

/// Returns the exit code, the output and the notes.
fn catalog(args: &[impl AsRef<OsStr>]) -> (i32, String, String) {
    let run = Command::new(env!("CARGO_BIN_EXE_catalog")).args(args).output().unwrap();
    let text = |bytes| String::from_utf8(bytes).unwrap();
    (run.status.code().unwrap(), text(run.stdout), text(run.stderr))
}

fn file(name: &str, contents: impl AsRef<[u8]>) -> String {
    let path = Path::new(env!("CARGO_TARGET_TMPDIR")).join(name);
    fs::write(&path, contents).unwrap();
    path.to_str().unwrap().into()
}

#[test]
fn the_sample_page_converts_with_its_notes() {
    let (code, output, notes) = catalog(&["to-tibetan", "samples/page.txt"]);
    assert_eq!(code, 0);
    assert_eq!(
        output,
        "[1a] ༄༅། །སངས་རྒྱས་ཀུནད་ལ་ཕྱག་འཚལ་ལོ། [margin torn]\n[1b] གཡག་དང་གྱང་གི་པདྨ་བཀར་shiq།\n"
    );
    assert_eq!(
        notes.lines().collect::<Vec<_>>(),
        [
            r#"samples/page.txt:1:23: [1a] kund: the tables don't list the ending "nd""#,
            r#"samples/page.txt:2:26: [1b] pad+ma: the tables don't list the ending "d+ma""#,
            r#"samples/page.txt:2:38: [1b] shiq: not converted, since Wylie has no "q" (U+0071)"#,
        ]
    );
}

#[test]
fn the_sample_tables_settle_two_of_its_notes() {
    let (_, _, notes) = catalog(&["to-tibetan", "samples/page.txt", "samples/tables.txt"]);
    assert_eq!(notes.lines().count(), 1);
    assert!(notes.contains("shiq"));
}

#[test]
fn each_kind_of_row_reaches_its_table() {
    let page = file("rows-page.txt", "དགས་གཀར་དྷི་ཨོཾ");
    let tables = file("rows.txt", "syllables dags\n\nprefixes g k\nstacks d+h\nvowels oM\n");
    let converted = catalog(&["to-wylie", &page, &tables]);
    assert_eq!(converted, (0, "dags gkar d+hi oM".into(), "".into()));
}

#[test]
fn files_may_have_a_byte_order_mark_and_windows_line_ends() {
    let page = file("marked-page.txt", "\u{FEFF}kund oM\r\n");
    let tables = file("marked-rows.txt", "\u{FEFF}endings nd\r\nvowels oM\r\n");
    let converted = catalog(&["to-tibetan", &page, &tables]);
    assert_eq!(converted, (0, "\u{FEFF}ཀུནད་ཨོཾ\r\n".into(), "".into()));
}

#[test]
fn a_carriage_return_ends_a_row() {
    let page = file("return-page.txt", "dmar kadm");
    let tables = file("return-rows.txt", "endings nd\rstacks dm\r");
    let note = format!("{page}:1:6: kadm: the tables don't list the ending \"dm\"\n");
    assert_eq!(catalog(&["to-tibetan", &page, &tables]), (0, "དྨར་ཀདམ".into(), note));
}

#[test]
fn rows_are_read_alike_with_any_mix_of_line_breaks() {
    let page = file("breaks-page.txt", "གཀར་དྷི་ཨོཾ");
    let breaks = ["\n", "\r\n", "\r", "\n\r", "\r\r", " \r "];
    for first in breaks {
        for second in breaks {
            let rows = format!("prefixes g k{first}stacks d+h{second}vowels oM{first}");
            let converted = catalog(&["to-wylie", &page, &file("breaks-rows.txt", &rows)]);
            assert_eq!(converted, (0, "gkar d+hi oM".into(), "".into()), "{rows:?}");
        }
    }
}

#[test]
fn a_note_on_several_lines_is_listed_on_one() {
    let page = file("long-note.txt", "ka [sic kha\r\nga\nnga]");
    let concern = "copied as an editor's note, though it holds a line break or a page marker";
    let note = format!("{page}:1:4: [sic kha⏎ga⏎nga]: {concern}\n");
    assert_eq!(catalog(&["to-tibetan", &page]), (0, "ཀ་[sic kha\r\nga\nnga]".into(), note));
}

#[test]
fn bad_input_converts_nothing() {
    let with_rows = |name, rows| catalog(&["to-wylie", "samples/page.txt", &file(name, rows)]);
    let failure = |message| (1, String::new(), format!("catalog: {message}\n"));
    assert_eq!(
        with_rows("entry.txt", "stacks rq"),
        failure("\"rq\" can't be in the table of stacks")
    );
    assert_eq!(
        with_rows("vowel.txt", "sanskrit_vowels k"),
        failure("\"k\" can't be in the table of sanskrit_vowels")
    );
    assert_eq!(with_rows("table.txt", "roots k"), failure("there's no table of roots"));
    assert_eq!(with_rows("prefix.txt", "prefixes"), failure("a row of prefixes has no prefix"));

    let (code, output, _) = catalog(&["to-tibetan", &file("latin-1.txt", b"ka \xe9")]);
    assert_eq!((code, output.as_str()), (1, ""));
    assert_eq!(catalog(&["to-latin", "samples/page.txt"]).0, 2);
}

#[test]
fn two_files_of_tables_are_refused() {
    let tables = "samples/tables.txt";
    let usage = "usage: catalog to-tibetan|to-wylie [--sanskrit] PAGE [TABLES]\n";
    let refused = catalog(&["to-tibetan", "samples/page.txt", tables, tables]);
    assert_eq!(refused, (2, "".into(), usage.into()));
}

#[test]
fn the_sanskrit_option_may_follow_the_page() {
    let page = file("om.txt", "oM");
    let passage = format!("{page}:1:1: oM: a Sanskrit passage\n");
    assert_eq!(catalog(&["to-tibetan", &page, "--sanskrit"]), (0, "ཨོཾ".into(), passage));
}

#[test]
fn the_sample_ritual_lists_its_passages_after_its_note() {
    let (code, output, notes) = catalog(&["to-tibetan", "--sanskrit", "samples/ritual.txt"]);
    assert_eq!(
        notes.lines().collect::<Vec<_>>(),
        [
            r#"samples/ritual.txt:2:16: [1a] padma'i: the tables don't list the ending "dma'i""#,
            "samples/ritual.txt:1:17: [1a] oM ma Ni pad+me hU~M: a Sanskrit passage",
            "samples/ritual.txt:2:38: [1b] phaT: a Sanskrit passage",
        ]
    );

    let (_, plain_output, plain_notes) = catalog(&["to-tibetan", "samples/ritual.txt"]);
    assert_eq!((code, output), (0, plain_output));
    assert_eq!(plain_notes.lines().count(), 6);
}

#[test]
fn a_passage_on_several_lines_is_listed_on_one() {
    let page = file("long-passage.txt", "ཨོཾ\r\nཕཊ");
    let passage = format!("{page}:1:1: ཨོཾ⏎ཕཊ: a Sanskrit passage\n");
    let wylie = "oM\\u000D\nphaT".into();
    assert_eq!(catalog(&["to-wylie", "--sanskrit", &page]), (0, wylie, passage));
}

#[test]
fn sanskrit_rows_make_tables_or_add_to_the_standard_ones() {
    let tables =
        file("sanskrit.txt", "sanskrit_stacks zh\nsanskrit_vowels A\nsanskrit_endings k\n");
    let page = file("sanskrit-page.txt", "zhAk oM");
    let note = format!("{page}:1:6: oM: the tables don't list the vowel \"oM\"\n");
    let passage = |text| format!("{page}:1:1: {text}: a Sanskrit passage\n");
    assert_eq!(catalog(&["to-tibetan", &page, &tables]).2, note + &passage("zhAk"));
    assert_eq!(catalog(&["to-tibetan", "--sanskrit", &page, &tables]).2, passage("zhAk oM"));
}

/// Other systems may refuse to make a file with such a name.
#[cfg(target_os = "linux")]
#[test]
fn an_argument_need_not_be_utf_8() {
    use std::os::unix::ffi::OsStrExt;
    let folder = env!("CARGO_TARGET_TMPDIR");
    let path = |name: &[u8]| Path::new(folder).join(OsStr::from_bytes(name));
    let (page, tables, missing) = (path(b"caf\xe9.txt"), path(b"\xff.txt"), path(b"no\xe9.txt"));
    fs::write(&page, "gkar").unwrap();
    fs::write(&tables, "prefixes g k").unwrap();

    let command = Path::new("to-tibetan");
    let concern = "the tables don't list the prefix \"g\" before this root";
    let note = format!("{folder}/caf\u{FFFD}.txt:1:1: gkar: {concern}\n");
    assert_eq!(catalog(&[command, &page]), (0, "གཀར".into(), note));
    assert_eq!(catalog(&[command, &page, &tables]), (0, "གཀར".into(), "".into()));

    for args in [&[command, &missing][..], &[command, &page, &missing]] {
        let (code, output, message) = catalog(args);
        assert_eq!((code, output.as_str()), (1, ""));
        assert!(message.starts_with(&format!("catalog: {folder}/no\u{FFFD}.txt: ")));
    }

    let (code, _, message) = catalog(&[&page, &page]);
    assert!(code == 2 && message.starts_with("usage: "));
}
