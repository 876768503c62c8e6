// The line that gives the requested gap, in the game and in the workshop.
import ../words

pub view MeetWith(gap: Int) {
  <p class="request">"Meet with " <strong>{words.gap(gap)}</strong></p>
}
