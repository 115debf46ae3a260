// An employee's own screen.
import ./layout { Shell }

view EnrollmentScreen() at "/" in Shell {
  <title>"Your enrollment"</title>
  <h1>"Your enrollment"</h1>
}
