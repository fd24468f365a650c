//! A small stand-in for the catalog program. It converts a file, and lists its notes and
//! its Sanskrit passages.
use std::io::{self, BufWriter, Write};
use std::{env, error::Error, ffi::OsString, fs, path::Path, process::ExitCode};
use stet_wylie::{
    classical_tables, standard_sanskrit_tables, Prefix, Span, Tables, Transliterator,
};

const USAGE: &str = "usage: catalog to-tibetan|to-wylie [--sanskrit] PAGE [TABLES]";

fn main() -> ExitCode {
    let mut args: Vec<OsString> = env::args_os().skip(1).collect();
    let has_sanskrit = args.iter().any(|arg| arg == "--sanskrit");
    args.retain(|arg| arg != "--sanskrit");
    let outcome = match &args[..] {
        [command, page, tables @ ..]
            if (command == "to-tibetan" || command == "to-wylie") && tables.len() <= 1 =>
        {
            let tables = tables.first().map(Path::new);
            convert(command == "to-tibetan", Path::new(page), tables, has_sanskrit)
        }
        _ => {
            eprintln!("{USAGE}");
            return ExitCode::from(2);
        }
    };

    match outcome {
        Ok(()) => ExitCode::SUCCESS,
        Err(error) => {
            eprintln!("catalog: {error}");
            ExitCode::FAILURE
        }
    }
}

/// Writes the converted page to standard output, and its notes and passages to standard error.
fn convert(
    is_wylie: bool,
    path: &Path,
    tables_path: Option<&Path>,
    has_sanskrit: bool,
) -> Result<(), Box<dyn Error>> {
    let mut tables = classical_tables()?;
    if has_sanskrit {
        tables.sanskrit = standard_sanskrit_tables()?;
    }
    if let Some(tables_path) = tables_path {
        add_rows(&mut tables, &read(tables_path)?)?;
    }

    let converter = Transliterator::new(&tables)?;
    let page = read(path)?;
    let converted =
        if is_wylie { converter.to_tibetan(&page)? } else { converter.to_wylie(&page)? };

    let mut output = io::stdout().lock();
    output.write_all(converted.text.as_bytes())?;
    output.flush()?;

    let name = path.display();
    let mut notes = BufWriter::new(io::stderr().lock());
    for note in &converted.notes {
        let text = quote(&page, &note.marker, &note.source);
        writeln!(notes, "{name}:{}:{}: {text}: {}", note.line, note.column, note.concern)?;
    }
    for passage in &converted.passages {
        let text = quote(&page, &passage.marker, &passage.source);
        writeln!(notes, "{name}:{}:{}: {text}: a Sanskrit passage", passage.line, passage.column)?;
    }
    Ok(notes.flush()?)
}

fn read(path: &Path) -> Result<String, String> {
    fs::read_to_string(path).map_err(|error| format!("{}: {error}", path.display()))
}

/// Each row is a table's name and then its entries. A row of prefixes starts with the prefix.
fn add_rows(tables: &mut Tables, rows: &str) -> Result<(), String> {
    let mut syllables = Vec::new();
    for row in rows.trim_start_matches('\u{FEFF}').split(['\r', '\n']) {
        let mut words = row.split_whitespace().map(String::from);
        let Some(table) = words.next() else { continue };
        match table.as_str() {
            "stacks" => tables.stacks.extend(words),
            "vowels" => tables.vowels.extend(words),
            "endings" => tables.endings.extend(words),
            "syllables" => syllables.extend(words),
            "sanskrit_stacks" => tables.sanskrit.stacks.extend(words),
            "sanskrit_vowels" => tables.sanskrit.vowels.extend(words),
            "sanskrit_endings" => tables.sanskrit.endings.extend(words),
            "prefixes" => {
                let letter = words.next().ok_or("a row of prefixes has no prefix")?;
                tables.prefixes.push(Prefix { letter, before: words.collect() });
            }
            _ => return Err(format!("there's no table of {table}")),
        }
    }

    // Of two readings, the first is written, so the file's go before the classical ones.
    tables.syllables.splice(0..0, syllables);
    Ok(())
}

/// Gives any page marker and then a part of the page, on one line, even if that part has several.
fn quote(page: &str, marker: &Option<Span>, source: &Span) -> String {
    let at = |span: &Span| &page[span.start..span.end];
    let marker = marker.as_ref().map_or(String::new(), |span| format!("{} ", at(span)));
    marker + &at(source).replace("\r\n", "⏎").replace(['\r', '\n'], "⏎")
}
