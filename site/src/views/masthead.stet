import icons { Icon }
import ../rules/advice { planet_count }
import ../state/links
import ../state/survey
import ./cloud_picker { CloudPicker }
import ./help { Help }

pub view Masthead() {
  var is_picking = false
  var is_helping = false
  live id = survey.current.id()

  <header class="masthead">
    <hgroup>
      <h1>"Worlds Inside the Dust"</h1>
      <p><span>"{@id.level.title} no. {@id.number}"</span>" "<b>{planet_count(@id.level)}</b></p>
    </hgroup>
    <button
      class="ghost icon small"
      aria-label="How to play"
      data-tip="How to play"
      on.click={@is_helping = true}
    >
      <Icon name={icons.circle_question_mark}/>
    </button>
    <button
      class="ghost icon small"
      aria-label="Copy a link to this cloud"
      data-tip="Copy a link to this cloud"
      on.click={links.copy_link()}
    >
      <Icon name={icons.link}/>
    </button>
    <button class="small" on.click={@is_picking = true}>
      <Icon name={icons.sparkles}/>"New cloud"
    </button>
  </header>
  if @is_helping { <Help on.close={@is_helping = false}/> }
  if @is_picking { <CloudPicker on.close={@is_picking = false}/> }
}
