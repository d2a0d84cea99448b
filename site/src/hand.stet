// The tool that the visitor is holding, and using it on the chosen cheese.
import ./bench
import ./gaze
import ./keeper
import ./rules/tools { Reach, Tool }

// With no tool in hand, the visitor is just looking.
pub var tool: Tool? = none

pub fn pick_up(choice: Tool?) { @tool = choice }

pub fn use_all_over() {
  use_tool(:all_over)
  keeper.save()
}

// It uses the tool under the lens, and leaves the saving to the end of the stroke.
pub fn dab_unsaved() { use_tool(:around(bench.cheese.pose.own_spot(gaze.spot))) }

fn use_tool(reach: Reach) {
  keeper.perform_unsaved(:tend(gaze.chosen, @tool else return, reach))
}
