import ./hall { Hall }
import ./performance { Performance }

view Page() {
  <main>
    <Hall performance={Performance(:rehearsal)} is_moon_still={false}/>
  </main>
}
