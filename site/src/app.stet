import ./keys
import ./message { Message }
import ./stage { Stage }
import ./ticket { Ticket }

view Page() {
  <div class="diner light" on.keydown={keys.press(event)}>
    <header class="sign"><h1>"Do Not " <em>"Shake"</em></h1></header>
    <main>
      <div><Stage/><Message/></div>
      <Ticket/>
    </main>
  </div>
}
