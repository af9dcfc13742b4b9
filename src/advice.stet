// What the animator is told when no loop has a length that she asked for.
import ./lengths { Lengths }
import ./obstacle
import ./rules { has_no_loop_between }
import ./scene { Scene }
import ./solver
import ./stretch

// One message for each line.
pub fn explain(scene: Scene, asked: Lengths) -> List<Text> {
  proved require has_no_loop_between(scene, asked.shortest, asked.longest)

  var lines: List<Text> = ["no loop has {asked}"]
  if solver.longest_before(scene, asked.shortest) is some(frames) {
    lines.push("the nearest shorter loop has {frames} frames")
  }

  if solver.shortest_past(scene, asked.longest) is some(frames) {
    lines.push("the nearest longer loop has {frames} frames")
  }

  if obstacle.first_misfit(stretch.loosened(scene), asked) is some(name) {
    lines.push("{name} can't fit however far the unlocked values bend")
  }

  lines
}
