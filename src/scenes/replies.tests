// Builds what a printer should be sent.
import ./printers { large }

pub fn file_part(language: Str, contents: Str) -> Text {
  "FILE {language} {contents.size}\n{contents}"
}

// What a printer is sent for a job of one short line.
pub fn one_line(id: Int, line: Str, paper: Str = "a4") -> Text {
  "JOB {id} {paper}\nPAGE {line.size + 1}\n{line}\nEND\n"
}

pub fn raw_job(id: Int, contents: [u8]) -> Text {
  "JOB {id} a4\nFILE raw {contents.size}\n{contents.utf8_lossy()}END\n"
}

pub fn job_of(id: Int, parts: [(Str, Str)], paper: Str = "a4") -> Text {
  body = parts.map(((language, contents)) => file_part(language, contents)).join("")
  "JOB {id} {paper}\n{body}END\n"
}

// What an agent is sent if it loses the large job during its one part.
pub fn large_job_ending(error: Str) -> Text { "JOB 1 a4\n{file_part("raw", large())}ERR {error}\n" }
