// What to bury, for a housemate who has never kept worms.

pub view MenuCard() {
  <div class="card stack menu">
    <h2>"On the menu"</h2>
    <p>
      <span class="status success">"Yes, please"</span>
      "Fruit and vegetable scraps, coffee grounds, tea leaves and crushed eggshells, chopped small."
    </p>
    <p>
      <span class="status danger">"No, thanks"</span>
      "Meat, dairy, anything oily or salty, and more than a little citrus or onion."
    </p>
  </div>
}
