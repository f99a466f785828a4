// One item in a list of moves, reasons or problems. The lead says what, and the detail says more.
pub data Line { lead: Text, detail: Text }
