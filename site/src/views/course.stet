// The row of exercises, and what the open one asks for.
import icons { Icon }
import widgets/tabs
import ../exercises { Exercise, Topic }
import ../state/lab

pub view ExerciseTabs() {
  // A narrow row of tabs scrolls. The widget gives this id to the selected one.
  task show_open_tab {
    restart on lab.topic

    Window.scroll_into_view("course-tab")
  }

  <tabs.Tabs
    id="course"
    aria-label="Exercises"
    items={Topic.all}
    selected={lab.topic}
    on.select={lab.open(value)}
  >
    view label(topic) {
      if topic == :sandbox {
        <span class="medal"><Icon name={icons.flask_conical}/></span>
      } else if lab.solved.has(topic) {
        <span class="medal solved" role="img" aria-label="Solved"><Icon name={icons.check}/></span>
      } else {
        <span class="medal">"{Int(topic) + 1}"</span>
      }
      <span class="topic">{topic.exercise().title}</span>
    }
  </tabs.Tabs>
}

pub view Brief(exercise: Exercise) {
  <section class="brief" id="brief" tabindex="-1" aria-label="The task">
    <div class="task">
      <p class="story">{exercise.story}</p>
      if exercise.topic != :sandbox {
        <ul class="goals" aria-label="Goals">
          <GoalItem label="The same rows pass" is_met={lab.verdict.is_equivalent()}/>
          for goal in exercise.goals key goal {
            <GoalItem label={goal.label()} is_met={goal.is_met_by(lab.pair.rewrite)}/>
          }
        </ul>
      }
    </div>
    if lab.is_solved { <Lesson exercise={exercise}/> } else { <Help exercise={exercise}/> }
  </section>
}

view GoalItem(label: Str, is_met: Bool) {
  <li class.met={is_met}>
    <span role="img" aria-label={if is_met { "Done" } else { "To do" }}>
      <Icon name={if is_met { icons.circle_check } else { icons.circle }}/>
    </span>
    {label}
  </li>
}

view Lesson(exercise: Exercise) {
  live next = exercise.topic.next()

  <div class="aside">
    <p class="note lesson" role="status"><strong>"Solved. "</strong>{exercise.lesson}</p>
    <RestartButton/>
    <button
      class="primary"
      on.click={
        lab.open(@next)
        Window.focus("brief")
      }
    >
      if @next == :sandbox { "Sandbox" } else { "Next" }
      <Icon name={icons.arrow_right}/>
    </button>
  </div>
}

view Help(exercise: Exercise) {
  var shows_hint = false

  <div class="aside">
    if @shows_hint { <p class="note hint" role="status">{exercise.hint}</p> }
    <RestartButton/>
    if not exercise.hint.is_empty() {
      <button aria-expanded={@shows_hint} on.click={@shows_hint = not @shows_hint}>
        <Icon name={icons.lightbulb}/>"Hint"
      </button>
    }
  </div>
}

view RestartButton() {
  <button class="ghost" disabled={lab.work == lab.topic.exercise().start} on.click={lab.restart()}>
    "Restart"
  </button>
}
