// The store's racks from the front, with every tray in its place.
import ../day { Day }
import ../trays { Place, Rack, shelves_per_rack }

pub view Racks(day: Day, marked: Str = "") {
  <div class="store">
    <div class="racks" aria-hidden="true">
      for rack in Rack.all {
        <div class="rack" data-rack={rack}>
          <small>{rack.label()}</small>
          for shelf in 1..=shelves_per_rack {
            <div class="shelf">
              <small>"{shelf}"</small>
              for tray in day.trays.filter(it => it.place == Place { rack, shelf }) {
                <span
                  class="slot"
                  class.marked={tray.code == marked}
                  data-status={tray.status(day.now)}
                >
                  {tray.code}
                </span>
              }
            </div>
          }
        </div>
      }
    </div>
  </div>
}
