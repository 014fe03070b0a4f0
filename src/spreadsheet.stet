// The form of all the CSV that the program prints.
import csv

// Anyone may have chosen a name, a tag or a reason, so no cell may run as a formula.
pub fn writer() -> csv.Writer { csv.Writer.for_people(',', line_ending: :lf) }
