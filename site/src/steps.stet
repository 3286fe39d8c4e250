// How to get a statement, for a visitor or a client who has no site yet.
pub view Steps() {
  <ol class="steps">
    <li>
      <strong>"List your routes."</strong>
      " Name each way to the main road, and the crossings on it."
    </li>
    <li>
      <strong>"An officer approves them."</strong>
      " You then see every period when all of them were blocked."
    </li>
    <li>
      <strong>"Request a statement."</strong>
      " An officer issues it, and you can print it or save it."
    </li>
  </ol>
}
