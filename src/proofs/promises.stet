// Why a whole stride is kept in whole pixels: rounding moves both ends of a step by as much.
part of promises

proof fn a_whole_stride_is_kept(scene: Scene, plan: Plan, ground: Size, frame: Natural) {
  require is_workable(scene, plan), ground < plan.scrolls.size, frame < plan.frames

  spec scroll = plan.scrolls[ground]
  spec steps = plan.frames / plan.walk_frames * scene.walk.steps
  spec wait = plan.step_frames(scene.walk)

  require scroll.travel() % steps == 0

  claim pixel_at(scroll, plan.frames, (frame + wait) % plan.frames) * steps
    == (pixel_at(scroll, plan.frames, frame) * steps + scroll.travel()) % (scroll.width * steps)

  spec stride = scroll.travel() / steps
  whole_moves_are_kept(scroll, plan.frames, frame, wait, stride)
}

// Where a layer is shown in whole pixels.
spec fn pixel_at(scroll: Scroll, frames: Whole, frame: Int) -> Int {
  (2 * (frame * scroll.travel() % (scroll.width * frames)) + frames) / (2 * frames) % scroll.width
}

proof fn whole_moves_are_kept(scroll: Scroll, frames: Whole, frame: Int, wait: Int, move: Int) {
  require frame >= 0, wait >= 0, move >= 0, wait * scroll.travel() == move * frames
  claim pixel_at(scroll, frames, (frame + wait) % frames)
    == (pixel_at(scroll, frames, frame) + move) % scroll.width

  wrapping_commutes_with_rounding(frame * scroll.travel(), frames, scroll.width)
  wrapping_commutes_with_rounding((frame + wait) * scroll.travel(), frames, scroll.width)
  prove (frame + wait) % frames * scroll.travel() % (scroll.width * frames)
    == (frame + wait) * scroll.travel() % (scroll.width * frames)
  prove (2 * ((frame + wait) * scroll.travel()) + frames) / (2 * frames)
    == (2 * (frame * scroll.travel()) + frames) / (2 * frames) + move
}

// The offset is counted in `parts` of a pixel.
proof fn wrapping_commutes_with_rounding(offset: Int, parts: Whole, width: Whole) {
  require offset >= 0
  claim (2 * (offset % (width * parts)) + parts) / (2 * parts) % width
    == (2 * offset + parts) / (2 * parts) % width

  prove (2 * offset + parts) / (2 * parts)
    == (2 * (offset % (width * parts)) + parts) / (2 * parts) + offset / (width * parts) * width
}
