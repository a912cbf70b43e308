// What the marks on the board mean.
pub view Legend() {
  <ul class="legend" aria-hidden="true">
    <li><span class="step-number gives">"1"</span>"A swap takes this part"</li>
    <li><span class="step-number">"1"</span>"and puts it here"</li>
    <li><span class="away">"#7"</span>"Goes back in spring"</li>
    <li><em>"Italic"</em>"Not needed for running"</li>
  </ul>
}
