import ./views/title { TitleScreen }

view Page() {
  <div class="page dark"><TitleScreen/></div>
}
