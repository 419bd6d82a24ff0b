// The controls for choosing a picture and a painter's habits.
import ../easel
import ../habits { Manner }
import ../picture { Habit, Wait }
import ../strata { Tier }
import ../subjects/catalog { Subject }

pub view Manners() {
  <section>
    <h2>"The picture, and its painter"</h2>
    <div class="segmented spread" role="group" aria-label="Picture">
      for subject in Subject.all {
        <button aria-pressed={easel.picture.subject == subject} on.click={easel.begin(subject)}>
          {subject.label}
        </button>
      }
    </div>
    <div class="segmented spread" role="group" aria-label="Habits">
      for manner in Manner.all {
        <button aria-pressed={easel.manner == manner} on.click={easel.imitate(manner)}>
          {manner.label}
        </button>
      }
    </div>
    <p class="hint summary">
      {easel.manner?.summary else "Your own, as you set them under Paint."}
    </p>
  </section>
}

// The top layer is listed first, as it would be in a cross-section.
pub view Layers() {
  <section>
    for tier in Tier.all.reversed() { <LayerCard tier={tier} habit={easel.habits[Int(tier)]}/> }
  </section>
}

view LayerCard(tier: Tier, habit: Habit) {
  <div class="layer" class.in-hand={easel.tier == tier}>
    <label class="layer-name">
      <input
        type="radio"
        name="tier"
        checked={easel.tier == tier}
        on.change={easel.set_tier(tier)}
      />
      {tier.label}
    </label>
    <div class="setting">
      <span>"Oil"</span>
      <input
        type="range"
        aria-label="{tier.label} oil"
        min="15"
        max="70"
        value={habit.oil}
        on.input={easel.set_habit(tier, Habit { ..habit, oil: value })}
      />
      <output>"{habit.oil}%, {habits.richness_word(habit.oil)}"</output>
    </div>
    <div class="setting">
      <span>"Depth"</span>
      <input
        type="range"
        aria-label="{tier.label} depth"
        min="15"
        max="180"
        step="5"
        value={habit.thickness}
        on.input={easel.set_habit(tier, Habit { ..habit, thickness: value })}
      />
      <output>"{habit.thickness} µm"</output>
    </div>
    if tier != :finish {
      <div class="setting">
        <span>"Dries"</span>
        <select
          aria-label="{tier.label} dries for"
          value={habit.wait}
          on.change={easel.set_habit(tier, Habit { ..habit, wait: value })}
        >
          for wait in Wait.all { <option value={wait.name}>{wait.label}</option> }
        </select>
        <output>"{habits.wetness_when_covered(habit)}% still wet"</output>
      </div>
    }
  </div>
}
