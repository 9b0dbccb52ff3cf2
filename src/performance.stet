// A plan's pages, and what's known of the performance that they give.
import parallel
import ./commands { Checkpoint, Commands }
import ./homecoming { Stray }
import ./measure { Miss }
import ./plan { PackedPlan, Plan, Show }
import ./routes
import ./scenes
import ./stages { Stage }
import ./strains { Strain }
import ./units { mm }
import ./watches

// A plan is kept in pages, which rehearsals hand to each other. `misses` is what a page added to
// its rehearsal's trail.Tally.
pub data Page { plan: Frozen<PackedPlan>, misses: i128 = 0 }

// Enough pages for rehearsals to follow each other closely, and few enough to be worth a job each.
pub fn page_ticks(show: Show) -> Size { (show.script.last_tick / 200).clamp(64, 512) }

pub fn first_pages(show: Show) -> List<Page> {
  ticks = page_ticks(show)
  parallel.filled_by((show.script.last_tick + 1).ceil_div(ticks), page => {
    Page { plan: Frozen.of(plan.first_plan(show, page * ticks, (page + 1) * ticks).packed()) }
  })
}

// A plan, with the director's reckoning of its error, and of where it takes the puppet by the end
// of each page or so. They come from its quick simulation, and no rule relies on them.
pub data Draft { pages: List<Page>, estimate: Int, guesses: List<Checkpoint> = [] }

// The rehearsal that made a draft, and the pages that it read.
pub data Origin { rehearsal: Size, pages: List<Page> = [] }

// A plan, and how the commands that it gives do. `cuts` divide the show into scenes. Only a
// clip has a `way_home`, and `stray` is what that leaves astray.
//
// Commands take several times the memory of their pages, so they're only kept here for proofs.
pub type Performance {
  pub readonly stage: Stage,
  pub readonly pages: List<Page>,
  pub readonly way_home: Plan?,
  pub readonly commands: ProofOnly<Commands>,
  pub readonly misses: List<List<Miss>>,
  pub readonly error: Int,  // in grains
  pub readonly strain: Strain,
  pub readonly stray: Stray?,
  pub readonly cuts: List<Checkpoint>,
}
  claim @commands.stage == @stage
  claim if Commands(@stage, @pages, @way_home) returns made { made == @commands }
  claim measure.are_misses(@commands, @misses)
  claim measure.is_error(@commands, @error)
  claim @strain.is_worst(@commands, 0, @commands.last_tick + 1)
  claim homecoming.ends_on_time(@commands) and (@stray is none) == homecoming.gets_home(@commands)
  claim scenes.are_cuts(@commands, @cuts, @commands.last_tick)

pub fn Performance.new(stage: Stage, draft: Draft) -> Performance {
  claim result.stage == stage and result.pages == draft.pages

  way_home: Plan? = if stage.earliest_end is none {
    none
  } else {
    routes.way_home(Commands(stage, draft.pages), draft.guesses)
  }

  commands = Commands(stage, draft.pages, way_home)
  (misses, strain, cuts) = scenes.act_all(commands, draft.guesses)
  error = measure.error_of(commands, misses)
  stray = watches.judge(commands, cuts)
  Performance {
    stage,
    pages: draft.pages,
    way_home,
    commands: proof_only(commands),
    misses,
    error,
    strain,
    stray,
    cuts,
  }
}

pub fn Performance.last_tick(self) -> Size {
  claim result == @commands.last_tick

  @cuts[@cuts.size - 1].tick
}

// Whether its worst strain is greater than the figure's limit.
pub fn Performance.is_too_strained(self) -> Bool {
  claim result == not strains.are_safe(@commands)

  @strain.is_over_limit(@stage.show.figure)
}

// Whether commands tear the figure, or are a clip's and don't get it home in time.
pub spec fn are_over(commands: Commands) -> Bool {
  not strains.are_safe(commands) or not homecoming.gets_home(commands)
}

pub fn Performance.is_over(self) -> Bool {
  claim result == are_over(@commands)

  @is_too_strained() or @stray is not none
}

// What to tell the user if it's over.
pub fn Performance.why_over(self) -> Text {
  (shape, strain) = (@stage.show.figure, @strain)
  if not @is_too_strained() and @stray is some(stray) {
    return "{stray.describe(shape)} doesn't get home"
  }

  "{strain.part.describe(shape)} is {mm(strain.amount)} mm off its length at tick {strain.tick}, "
    + "over the limit of {mm(shape.strain_limit)} mm"
}

pub fn Performance.make_commands(self) -> Commands {
  claim result == @commands

  Commands(@stage, @pages, @way_home)
}
