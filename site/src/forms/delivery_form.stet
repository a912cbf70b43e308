// Records how many parts of each type on order have come.
import ../planner/delivery { Lot }
import ../records
import ../rules/station { KindId }
import ./forms { Frame }

pub view DeliveryForm() {
  // Another tab may change the order meanwhile, so what's typed is judged by the order as it is.
  live order = delivery.ordered(records.current)
  var typed: Map<KindId, Text> = Map.of(@order, lot => (lot.kind, "{lot.quantity}"))

  // A type that has only been ordered since the form opened isn't taken to have come.
  fn entry_for(lot: Lot) -> Text { @typed.get(lot.kind) else "0" }

  live came = @order.filter_map(lot => lot.share(entry_for(lot)))
  live is_read = @came.size == @order.size
  live total = @came.sum(lot => lot.quantity)

  fn save() {
    records.change(
      (edit station) => delivery.receive(edit station, @came),
      notice: "Put {@total.with_noun("new part", "new parts")} on the shelf.",
    )
  }

  <Frame
    title="The ship has come"
    detail="Enter how many came. If some didn't, another delivery may follow."
    accept="Receive"
    is_valid={@is_read and @total > 0}
    on.submit={save()}
  >
    <div class="lots">
      for lot in @order {
        <LotField lot={lot} entry={entry_for(lot)} on.enter={@typed[lot.kind] = value}/>
      }
    </div>
    if @is_read and @total == 0 {
      <small class="danger" role="alert">"At least one part must have come."</small>
    }
  </Frame>
}

view LotField(lot: Lot, entry: Text, on.enter: Text) {
  id: HtmlName = "came-{Int(lot.kind)}"
  is_wrong = lot.share(entry) is none

  <div class="lot">
    <label for={id}>{records.current.kinds[lot.kind].name}</label>
    <input
      id={id}
      inputmode="numeric"
      aria-invalid={is_wrong}
      aria-describedby="{id}-ordered"
      value={entry}
      on.input={on.enter(value)}
    />
    <small id="{id}-ordered" class="muted">"of {lot.quantity}"</small>
    if is_wrong {
      <small class="danger" role="alert">"Enter a whole number from 0 to {lot.quantity}."</small>
    }
  </div>
}
