// An endless supply of puzzles. Each has its number in its address, so it can be sent to a friend.
import router
import ./mode { Mode }
import ./no_puzzle { NoPuzzle, damaged_link }
import ./play { Play }
import ./rules/lucky { Difficulty, lucky_puzzle }

pub view LuckyDip(mode: Mode, difficulty: Difficulty) {
  live asked_for = router.query("number")

  task choose_number {
    run while @asked_for is none

    router.replace(mode.link(random_address(difficulty)))
  }

  if @asked_for?.to_int() is some(number) {
    <LuckyPuzzle key={number} mode={mode} difficulty={difficulty} number={number}/>
  } else if @asked_for is not none {
    <NoPuzzle mode={mode} reason={damaged_link}/>
  }
}

view LuckyPuzzle(mode: Mode, difficulty: Difficulty, number: Int) {
  if lucky_puzzle(difficulty, number) is some(puzzle) {
    <Play
      puzzle={puzzle}
      mode={mode}
      address={address_of(difficulty, number)}
      caption="{difficulty.title} · No. {number}"
      offers_link={true}
      tip="The machine made this one. Par is the best that it found, so you might just beat it."
    >
      <button
        class="primary"
        autofocus
        on.click={router.push(mode.link(random_address(difficulty)))}
      >
        "Another one"
      </button>
    </Play>
  } else {
    <NoPuzzle mode={mode} reason="The machine couldn't make a puzzle from that number."/>
  }
}

fn random_address(difficulty: Difficulty) -> Href {
  address_of(difficulty, 1 + Random.below(99_999))
}

fn address_of(difficulty: Difficulty, number: Int) -> Href {
  "?lucky={difficulty.name}&number={number}"
}
