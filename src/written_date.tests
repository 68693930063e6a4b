import ./slack { no_slack }

fn days(text: Str) -> Text { WrittenDate.parse(text.words().list()).span(no_slack).text() }

test "a day, a month and a year are each a span" {
  expect days("3 MAR 1850") == "3 MAR 1850"
  expect days("03 MARCH 1850") == "3 MAR 1850"
  expect days("FEB 1852") == "1 FEB 1852 to 29 FEB 1852"
  expect days("1850") == "1 JAN 1850 to 31 DEC 1850"
  expect days("0085") == "1 JAN 085 to 31 DEC 085"
  expect days("44 B.C.") == "1 JAN 44 BCE to 31 DEC 44 BCE"
}

test "a Julian date is converted" {
  expect days("@#DJULIAN@ 29 FEB 1700") == "11 MAR 1700"
  expect days("JULIAN 1700") == "11 JAN 1700 to 11 JAN 1701"
  expect days("@#DGREGORIAN@ 1 MAR 1700") == "1 MAR 1700"
}

test "a dual year before 25 March is its second year, in either calendar unless it's marked Julian" {
  expect days("@#DJULIAN@ 11 FEB 1731/32") == "22 FEB 1732"
  expect days("11 FEB {each("1731/2", "1731/32", "1731/1732")}") == "11 FEB 1732 to 22 FEB 1732"
  expect days("FEBRUARY 1699/00") == "1 FEB 1700 to 11 MAR 1700"
  expect days("29 FEB 1699/00") == "11 MAR 1700"
  expect days("JULIAN 24 MAR 1699/00") == "4 APR 1700"
}

test "any other dual year may be either year" {
  expect days("JULIAN 25 MAR 1699/00") == "4 APR 1699 to 5 APR 1700"
  expect days("15 APR 1699/00") == "15 APR 1699 to 26 APR 1700"
  expect days("1699/00") == "1 JAN 1699 to 11 JAN 1701"
  expect days("1 FEB 1850/51") == "1 FEB 1850 to 13 FEB 1851"
}

test "what can't be read fails, with the reason" {
  expect days(each("29 FEB 1700", "31 APR 1850", "0 JAN 1850", "30 FEB 1699/00")) fails :no_such_day
  expect days(each("12 MAR 85", "MAR 12")) fails :short_year
  expect days(each("FEB 1699/01", "1699/", "1849/1850x")) fails :bad_dual_year
  expect days(each("@#DHEBREW@ 1 TSH 5600", "@#DFRENCH R@ 1 VEND 2")) fails :other_calendar
  expect days(
    each("", "JULIAN", "BC", "0000", "18500", "1850?", "-850", "1850-3-4", "3 4 1850")
  ) fails :not_a_date
}
