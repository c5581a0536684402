// Builds what a printer should be sent.

// `last_line` is an error if the printer loses the job on the way.
pub fn job_reply(id: Int, parts: [Text], paper: Str = "a4", last_line: Str = "END") -> Text {
  "JOB {id} {paper}\n{parts.join("")}{last_line}\n"
}

pub fn file_part(language: Str, contents: [u8]) -> Text {
  "FILE {language} {contents.size}\n{contents.utf8_lossy()}"
}

// Most tests' jobs are one of these two.
pub fn one_line(id: Int, line: Str, paper: Str = "a4") -> Text {
  job_reply(id, ["PAGE {line.size + 1}\n{line}\n"], paper)
}

pub fn raw_job(id: Int, contents: [u8]) -> Text { job_reply(id, [file_part("raw", contents)]) }
