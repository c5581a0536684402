const pjl = "\u{1b}%-12345X"

test "only a file that's printed as f or l is recognized, and only by its very first bytes" {
  signs: List<(Str, Language)> = [
    ("%!", :postscript),
    ("\u{4}%!", :postscript),
    ("%PDF-", :pdf),
    ("\u{1b}E", :pcl),
    ("^XA", :zpl),
    (pjl, :raw),
  ]

  format = each(Format.all)
  for (sign, language) in signs {
    expected: Language? = if format.letter is 'f' | 'l' { language } else { none }
    expect recognize(format, sign) == expected and recognize(format, "{sign}more\n") == expected
    expect recognize(format, " {sign}") is none
    expect recognize(format, sign[..sign.size - 1]) is none
  }
}

test "a file that only comes close isn't recognized" {
  expect recognize(:text, each("", "\u{4}\u{4}%!", "\u{4}%PDF-", "%pdf-", "\u{1b}e", "^xa")) is none
}

test "the first line of PJL that enters a language says which it is" {
  cases: List<(Str, Language)> = [
    ("@PJL JOB\r\n@PJL enter language = PostScript \r\n%!\n", :postscript),
    ("@PJL ENTER LANGUAGE=PCLXL\n", :pclxl),
    ("@pjl Enter Language   =pdf  \n", :pdf),
    ("@PJL JOB\n{pjl}@PJL ENTER LANGUAGE=PCL\r\n", :pcl),
    ("@PJL ENTER LANGUAGE=PCL\n@PJL ENTER LANGUAGE=PDF\n", :pcl),
    ("@PJL ENTER LANGUAGE=HPGL2\n@PJL ENTER LANGUAGE=PDF\n", :raw),
    ("@PJL SET LANGUAGE=PCL\n@PJL ENTER LANGUAGE=PDF\n", :pdf),
    ("@PJL ENTER LANGUAGE= \r\n@PJL ENTER LANGUAGE=PCL 5\n@PJL ENTER LANGUAGE=PDF\n", :pdf),
    ("@PJL JOB NAME=@PJL ENTER LANGUAGE= \"\n@PJL ENTER LANGUAGE=PCL\n", :raw),
    ("@PJL ENTER LANGUAGE=PCL3GUI\n", :raw),
    ("@PJL ENTER LANGUAGE=TEXT\n", :raw),
    ("@PJL ENTER LANGUAGE=ZPL\n", :raw),
    ("@PJL ENTER LANGUAGE=\nPDF\n", :raw),
    ("@PJL JOB\n@PJL ENTER LANGUAGE=PDF\r", :raw),
  ]

  for (lines, language) in cases { expect recognize(:text, "{pjl}{lines}") == language }
}

test "that line's line feed has to be within the first 16,384 bytes" {
  (size, language) = each((16_384, Language.pclxl), (16_385, Language.raw))
  line = "\n@PJL ENTER LANGUAGE=PCLXL\n"
  comment = "{pjl}@PJL COMMENT ".pad_end(size - line.size, 'x')
  expect recognize(:text, "{comment}{line}{each("", "more\n")}") == language
}

test "any bytes may follow that line, or be in a setting before it" (
  setting: List<u8>,
  body: List<u8>,
) {
  name = setting.first_items(16_000).replace("\n", " ")

  // Two words follow the name, so its line can't end with a command that enters a language.
  contents = concat([pjl, "@PJL JOB NAME=", name, " \" START\n@PJL ENTER LANGUAGE=PCL\n", body])
  expect recognize(:raw, contents) == Language.pcl
}
