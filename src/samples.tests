// Helpers that the tests share. They write a chart or an answer with semicolons between its lines.
import ./chart { Chart }
import ./landmarks
import ./recall { Recalled }

pub fn chart_of(text: Str) -> Chart { chart.parse(text.replace(";", "\n")) }

pub fn answer_to(training_chart: Chart, text: Str) -> List<Recalled> {
  recall.recognize(training_chart, landmarks.parse_answer(text.replace(";", "\n")))
}
