// How a night is scored.
import ./recorder { Recorder }

pub data Tally { home: Int, lost: Int, on_board: Int, score: Int }

// A picture that gets home adds its stars to the score, and one that is lost takes them away.
pub fn Tally.of(recorders: [Recorder]) -> Tally {
  Tally {
    home: recorders.sum(recorder => recorder.cleared.size),
    lost: recorders.sum(recorder => recorder.lost.size),
    on_board: recorders.sum(recorder => recorder.queue.size),
    score: recorders.sum(score_of),
  }
}

fn score_of(recorder: Recorder) -> Int {
  recorder.cleared.sum(file => Int(file.picture.stars))
    - recorder.lost.sum(picture => Int(picture.stars))
}
