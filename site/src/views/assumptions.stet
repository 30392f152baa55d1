import ../desk

pub view Assumptions() {
  <details class="assumptions">
    <summary>"What the sums take for granted"</summary>
    <ul>
      <li>
        "A pound is the water between two locks. Each is a box, and whatever would rise above its weir runs round the lock into the next."
      </li>
      <li>
        "A lockful is the chamber’s length × width × fall, and doesn’t change as the pounds rise and drop. So the depths in a badly drained pound are rough. The summit and the river never run short, and nothing leaks."
      </li>
      <li>
        "A boat needs its draft and {desk.planned.allowance} m more, since it sits lower when it’s under way. With any less, it counts as aground."
      </li>
      <li>
        "Boats take the whole flight one at a time. Each sets a lock on reaching it, and leaves it as it is. One that grounds is hauled through, so that the rest of the morning can be seen."
      </li>
      <li>
        "Water that’s run down passes straight through to its pound, and leaves the locks and pounds above as they were."
      </li>
      <li>
        "Water is run before a boat sets off wherever that will float it. Otherwise a pound that’s deep enough at its weir gets a top-up, while the boat waits in the lock before it. Going down, the lock below is filled ahead of the boat first. A top-up comes straight from the summit, and is the least water that floats the boat, including any that the lock below still lacks."
      </li>
      <li>
        "A gauge mark is rounded up to the centimeter, since stopping any lower would ground the boat. The other figures don’t count the extra water that this lets in."
      </li>
    </ul>
  </details>
}
