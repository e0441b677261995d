import browser
import ./draw/camera { Angle, stage_width }
import ./draw/mesh { mesh_of }
import ./draw/pen { fresh_pen }
import ./draw/scene { paint_aiming }
import ./rules/menu { recipes }

var number = 0

task paint {
  restart on @number

  await next_draw()
  canvas = document.element("canvas#stage")
  pen = fresh_pen(canvas, stage_width) else return
  recipe = recipes[@number]
  paint_aiming(pen, mesh_of(recipe.pudding), recipe.ring, recipe.chefs_cut, Angle {})
}

view Page() {
  <main class="dark">
    <h1>{recipes[@number].name}</h1>
    <button on.click={@number = (@number + 1) % recipes.size}>"Next"</button>
    <canvas id="stage" width="1400" height="1120" role="img" aria-label="The pudding"></canvas>
  </main>
}
