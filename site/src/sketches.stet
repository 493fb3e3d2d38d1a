// A wireframe for each kind of component.
import ../../src/state { Sketch }

pub view KindSketch(sketch: Sketch) {
  <svg class="sketch" viewBox="0 0 96 72" aria-hidden="true">
    match sketch {
      :plain => <Blocks/>
      :calendar => <Calendar/>
      :dropdown => <Dropdown/>
      :grid => <Grid/>
      :dialog => <Dialog/>
      :upload => <Upload/>
      :slider => <Slider/>
    }
  </svg>
}

view Blocks() {
  <rect class="paper" x="22" y="12" width="24" height="22" rx="3"/>
  <circle class="accent" cx="62" cy="23" r="11"/>
  <rect class="paper" x="22" y="39" width="52" height="21" rx="3"/>
  <path d="M29 47h26M29 53h16"/>
}

view Calendar() {
  <rect class="paper" x="20" y="11" width="56" height="51" rx="4"/>
  <path d="M20 24h56M33 7v8M63 7v8"/>
  <rect class="accent" x="35" y="38" width="26" height="10" rx="5"/>
  <path d="M28 32h2m8 0h2m7 0h2m7 0h2m8 0h2M28 43h2m36 0h2M28 54h2m8 0h2m7 0h2"/>
}

view Dropdown() {
  <rect class="paper" x="18" y="9" width="60" height="15" rx="3"/>
  <path d="M25 16.5h22M64 15l4 4 4-4"/>
  <rect class="paper" x="18" y="28" width="60" height="35" rx="3"/>
  <rect class="accent" x="22" y="41" width="52" height="9" rx="2"/>
  <path d="M25 35h28M25 56h34"/>
}

view Grid() {
  <rect class="paper" x="14" y="13" width="68" height="46" rx="3"/>
  <path class="accent" d="M14 24v-8a3 3 0 0 1 3-3h62a3 3 0 0 1 3 3v8z"/>
  <path d="M14 36h68M14 47h68M36 24v35M60 24v35"/>
}

view Dialog() {
  <rect x="12" y="9" width="72" height="54" rx="4" stroke-dasharray="3 4"/>
  <rect class="paper" x="24" y="18" width="48" height="36" rx="3"/>
  <path d="M30 27h20M30 34h32"/>
  <rect class="accent" x="50" y="41" width="17" height="8" rx="2"/>
}

view Upload() {
  <rect class="paper" x="16" y="10" width="64" height="42" rx="4" stroke-dasharray="4 4"/>
  <path d="M48 41V22m-8 8 8-8 8 8M16 61h64"/>
  <rect class="accent" x="16" y="58" width="40" height="6" rx="3"/>
}

view Slider() {
  <path d="M14 42h68M14 54v3m17-3v3m17-3v3m17-3v3m17-3v3"/>
  <rect class="accent" x="14" y="39" width="44" height="6" rx="3"/>
  <circle class="paper" cx="58" cy="42" r="7"/>
  <path class="paper" d="M48 15h20v12h-7l-3 4-3-4h-7z"/>
}
