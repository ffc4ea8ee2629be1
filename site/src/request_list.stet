// The year's requests, to tick and send.
import browser
import icons { Icon }
import widgets/toasts
import ./letter
import ./planner
import ./requests { Request, Slot }
import ./words

// Her own ticks, by where each request begins. Without one, a request is ticked until it's over.
var ticks = Map<Slot, Bool>()

live listed = requests.during(planner.outlook.calendar, planner.counted)

live ticked =
  @listed.filter(request => @ticks.get(request.first) else (request.last.day >= planner.today))

live message = letter.message(@ticked)

action copy_message() {
  skip if running

  if await Clipboard.write(@message) {
    toasts.show("Your request is copied.", kind: :success)
  } else {
    toasts.show("This browser wouldn't copy it. Select the text, and copy that.", kind: :error)
  }
}

fn download() {
  name = "days-off-{planner.title.replace("–", "-")}.ics"
  Files.download(File([letter.calendar_file(@ticked, planner.today)], name))
}

pub view RequestList() {
  <div class="requests">
    for index, request in @listed key index { <Row request={request}/> }
  </div>
  if @listed.is_empty() {
    <p class="empty">"Paint some leave, and your request will be written here."</p>
  } else if @ticked.is_empty() {
    <p class="empty">"Tick the leave that you want to ask for."</p>
  } else {
    <div class="row send">
      <button class="primary" on.click={copy_message()}>
        <Icon name={icons.clipboard}/>"Copy"
      </button>
      <a class="button" href="mailto:?subject=Time%20off%20request&body={@message}">"Email"</a>
      <button on.click={download()}>"Calendar file"</button>
    </div>
    <p class="letter">{@message}</p>
  }
}

view Row(request: Request) {
  <label>
    <input
      type="checkbox"
      checked={@ticked.has(request)}
      on.change={@ticks[request.first] = checked}
    />
    <span class="swatch {request.kind.name}"></span>
    <span>"{words.range(request.span())} "</span>
    <small>"{words.amount(request.amount)} of {request.kind.noun}"</small>
  </label>
}
