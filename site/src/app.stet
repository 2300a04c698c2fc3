// A troubleshooter for comic coloring. README.md says how the files fit together.
import site
import ./cover { Cover }
import ./describing { Describing }

const config = site.Config { base: "./" }

view Page() {
  <main>
    <Cover/>
    <Describing/>
  </main>
}
