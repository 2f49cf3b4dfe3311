// Helpers that the tests share. They write a chart or an answer with semicolons between its lines.
import ../chart { Chart }
import ../landmarks
import ../recall { Recalled }

pub fn as_lines(text: Str) -> Text { text.replace(";", "\n") }

pub fn chart_of(text: Str) -> Chart { chart.parse(as_lines(text)) }

pub fn answer_to(training_chart: Chart, text: Str) -> List<Recalled> {
  recall.recognize(training_chart, landmarks.split_lines(as_lines(text)))
}

pub const trunk = "station Ashby; speed 60; signal S1; junction Moor"
pub const main_end = "signal S3; speed 80; signal S5; station Fenwick"
pub const dock_end = "speed 25; signal D1; station Saltmere"

// A main line, and one branch that's slower and shorter.
pub fn forked_chart() -> Chart {
  chart_of("line Main; {trunk}; {main_end}; branch Dock from Moor; {dock_end}")
}
