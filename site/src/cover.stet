// The page's title, beside a strip of three common troubles.
import ./canvas { PictureCanvas }
import ./description { Description }
import ./dial { Setting }
import ./sample { Shot }
import ./spot { Picture }

table Trouble | caption: Str        | cause: Setting     | shot: Shot {
  fringes     | "Pale fringes?"     | :fills_short       | :close_up
  spills      | "Shadows spilling?" | :shadows_unclipped | :small
  chalk       | "Chalky shading?"   | :shadows_normal    | :small
}

pub view Cover() {
  <div class="cover">
    <hgroup>
      <h1>"Why the color " <em>"looks wrong"</em></h1>
      <p>
        "We paint this fox with one layer mistake after another. You point at the one that looks like your comic, and leave with the fix."
      </p>
    </hgroup>
    <div class="strip">
      for trouble in Trouble.all {
        stack = Description { ..Description.usual(), told: [trouble.cause] }.assumed()
        <figure>
          <PictureCanvas
            picture={Picture { stack }}
            shot={trouble.shot}
            width={440}
            label="A comic panel of a fox"
          />
          <figcaption class="caption">{trouble.caption}</figcaption>
        </figure>
      }
    </div>
  </div>
}
