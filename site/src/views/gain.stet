// How scores and gains are written.

// A number below zero has a minus sign, where Stet would print a hyphen.
pub fn figure(stars: Int) -> Text {
  if stars < 0 { "−{-stars}" } else { "{stars}" }
}

// The stars that pressing a button would add to the forecast, or take from it.
pub view Gain(stars: Int) {
  <b class.success={stars > 0} class.danger={stars < 0}>
    if stars < 0 { "{figure(stars)}★" } else { "+{stars}★" }
  </b>
}
