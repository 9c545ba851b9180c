// Every rate, on a slider.
import ../rules/rates { Group, Rate }
import ./day_slider { RateSlider }

pub view Assumptions() {
  <p class="note">
    "These are your usual figures, for the whole round. They start as made-up samples, "
    "so put in your own. To find your sprayer's flow, run it into a bucket for a minute."
  </p>
  for group in Group.all {
    <section class="block">
      <h3 class="eyebrow">{group.title}</h3>
      for rate in Rate.all {
        if rate.group == group { <RateSlider rate={rate}/> }
      }
    </section>
  }
}
