import icons { Icon }
import ./views/board { Board }
import ./views/verdict { Verdict }

view Page() {
  <div class="console">
    <header>
      <h1><Icon name={icons.shower_head}/>"Grooming Van Water Budget"</h1>
    </header>
    <main>
      <Verdict/>
      <Board/>
    </main>
  </div>
}
