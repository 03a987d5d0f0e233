// Writes amounts to a number of significant digits, since their unit may make them of any size.
import printf

pub fn format_amount(amount: F64, digits: Int = 6) -> Text {
  // A file may spell zero as -0.
  if amount == 0.0 { "0" } else { printf.format_double(amount, 'g', digits) }
}

expect format_amount(24.999999999) == "25"
expect format_amount(0.000123456789) == "0.000123457"
expect format_amount(-0.0) == "0"
expect format_amount(1234.5678, 4) == "1235"
