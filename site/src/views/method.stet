// What the figures rest on, for someone who has to decide whether to trust them.

pub view Method() {
  <footer class="columns">
    <div>
      <h2>"Conduction"</h2>
      <p>
        "Each layer of a cable brings its area over its length, times the integral of its conductivity between the two plates. Every layer is taken to be anchored at every plate, and a plate gets no credit for the heat that leaks on down."
      </p>
    </div>
    <div>
      <h2>"Signal and noise"</h2>
      <p>
        "An attenuator turns its share of the signal into heat, and swaps the same share of the noise from above for that of its own plate. Loss in the cables is left out, and so is the heat of a direct current, which you can enter as other load."
      </p>
    </div>
    <div>
      <h2>"Extra lines and sets"</h2>
      <p>
        "Each kind's number is for adding that kind alone, and the number of sets is for adding all of a set's lines together. Both are for the plates at the temperatures that you gave. They're rounded down, and have no safety margin, so enter only the capacity that you're willing to use."
      </p>
    </div>
  </footer>
}
