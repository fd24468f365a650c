//! A small stand-in for the catalog program. It converts a file, and lists the notes on it.
use std::io::{self, BufWriter, Write};
use std::{env, error::Error, fs, process::ExitCode};
use stet_wylie::{classical_tables, Note, Prefix, Span, Tables, Transliterator};

const USAGE: &str = "usage: catalog to-tibetan|to-wylie PAGE [TABLES]";

fn main() -> ExitCode {
    let args: Vec<String> = env::args().skip(1).collect();
    let args: Vec<&str> = args.iter().map(String::as_str).collect();
    let outcome = match args[..] {
        [command @ ("to-tibetan" | "to-wylie"), page, ref tables @ ..] if tables.len() <= 1 => {
            convert(command == "to-tibetan", page, tables.first().copied())
        }
        _ => {
            eprintln!("{USAGE}");
            return ExitCode::from(2);
        }
    };

    match outcome {
        Ok(()) => ExitCode::SUCCESS,
        Err(error) => {
            eprintln!("catalog: {error}");
            ExitCode::FAILURE
        }
    }
}

/// Writes the converted page to standard output, and its notes to standard error.
fn convert(is_wylie: bool, path: &str, tables_path: Option<&str>) -> Result<(), Box<dyn Error>> {
    let mut tables = classical_tables()?;
    if let Some(tables_path) = tables_path {
        add_rows(&mut tables, &read(tables_path)?)?;
    }

    let converter = Transliterator::new(&tables)?;
    let page = read(path)?;
    let converted =
        if is_wylie { converter.to_tibetan(&page)? } else { converter.to_wylie(&page)? };

    let mut output = io::stdout().lock();
    output.write_all(converted.text.as_bytes())?;
    output.flush()?;

    let mut notes = BufWriter::new(io::stderr().lock());
    for note in &converted.notes {
        writeln!(notes, "{path}:{}", describe(note, &page))?;
    }
    Ok(notes.flush()?)
}

fn read(path: &str) -> Result<String, String> {
    fs::read_to_string(path).map_err(|error| format!("{path}: {error}"))
}

/// Each row is a table's name and then its entries. A row of prefixes starts with the prefix.
fn add_rows(tables: &mut Tables, rows: &str) -> Result<(), String> {
    let mut syllables = Vec::new();
    for row in rows.trim_start_matches('\u{FEFF}').lines() {
        let mut words = row.split_whitespace().map(String::from);
        let Some(table) = words.next() else { continue };
        match table.as_str() {
            "stacks" => tables.stacks.extend(words),
            "vowels" => tables.vowels.extend(words),
            "endings" => tables.endings.extend(words),
            "syllables" => syllables.extend(words),
            "prefixes" => {
                let letter = words.next().ok_or("a row of prefixes has no prefix")?;
                tables.prefixes.push(Prefix { letter, before: words.collect() });
            }
            _ => return Err(format!("there's no table of {table}")),
        }
    }

    // Of two readings, the first is written, so the file's go before the classical ones.
    tables.syllables.splice(0..0, syllables);
    Ok(())
}

/// Each note takes one line, even if what it's about has several.
fn describe(note: &Note, page: &str) -> String {
    let quote = |span: &Span| &page[span.start..span.end];
    let marker = note.marker.as_ref().map_or(String::new(), |span| format!("{} ", quote(span)));
    let source = quote(&note.source).replace("\r\n", "⏎").replace(['\r', '\n'], "⏎");
    format!("{}:{}: {marker}{source}: {}", note.line, note.column, note.concern)
}
