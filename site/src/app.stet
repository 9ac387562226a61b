import ./rules/seat { Seat }
import ./views/seat_view { SeatView }

view Page() {
  <div class="page dark">
    <header class="masthead">
      <hgroup>
        <h1>"Two Pictures, One Fan"</h1>
        <p>"Draw from each seat, and print one sheet that folds into both."</p>
      </hgroup>
    </header>
    <main>
      for seat in Seat.all { <SeatView seat={seat}/> }
    </main>
  </div>
}
