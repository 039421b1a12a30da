import ../study/record { Record, streak_to_learn }

// A dot for each time running that a character has been written from memory.
pub view Streak(record: Record) {
  live done = min(record.streak, streak_to_learn)

  <span class="streak" role="img" aria-label="{@done} of {streak_to_learn} from memory">
    for at in 0..streak_to_learn { <span class.done={at < @done}></span> }
  </span>
}
