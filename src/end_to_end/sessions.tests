// Several commands in a row on one store, as a user would run them.
import server/scenarios { run_command }
import /src/main { failed, no_store, over_limit, printed, with_machine, worst_10_by_10 }
import /src/site_csv

// It has odd headings, a blank line, stray spaces, a site worth 0 and several equal totals.
const untidy = """
  Value, KIND ,note,Y,id,x
  300,shop,corner,0,a,0

  300, home ,,0, b ,10
  300,home,,0,c,20
  0,home,plot,0,z,10
  300,farm,,-50,d,-50
  900,mill,,100,"Mill, old",100

  """

test "an untidy file is loaded, searched, thinned out and quoted against" with scenarios {
  with_machine(() => {
    expect run_command("db load -", input: untidy) == printed("added 6, replaced 0\n")

    // The tie for third goes to the lower placement, and the fourth overlaps the second.
    expect worst_10_by_10("-n 9 --memory 64K") == printed("""
      placement 1: total 900, sites 1, x 90 to 100, y 90 to 100
      id,x,y,value,kind
      "Mill, old",100,100,900,mill

      placement 2: total 600, sites 3, x 0 to 10, y -10 to 0
      id,x,y,value,kind
      a,0,0,300,shop
      b,10,0,300,home
      z,10,0,0,home

      placement 3: total 300, sites 1, x -60 to -50, y -60 to -50
      id,x,y,value,kind
      d,-50,-50,300,farm

      placement 4: total 300, sites 1, x 10 to 20, y -10 to 0
      id,x,y,value,kind
      c,20,0,300,home

      """)
    expect worst_10_by_10("-n 2 --cap 250 --within 0,0,100,100") == printed("""
      placement 1: total 500, sites 3, x 0 to 10, y -10 to 0
      id,x,y,value,kind
      a,0,0,250,shop
      b,10,0,250,home
      z,10,0,0,home

      placement 2: total 250, sites 1, x 10 to 20, y -10 to 0
      id,x,y,value,kind
      c,20,0,250,home

      """)

    expect run_command("db remove b ghost") == failed(1, "no site has the id ghost")
    expect run_command("db remove d b d") == printed("removed 2\n")

    offer = site_csv.header + "n,100,0,150,shop\n"
    quote = "quote - --width 0 --height 100 --limit 1000"
    expect run_command("db {quote}", input: offer + "m,20,-1,0,\n") == over_limit("""
      id,total,today,sites,left,bottom,right,top,room
      m,300,300,2,20,-100,20,0,700
      n,1050,900,2,100,0,100,100,-50

      """)
    expect run_command("db list --min-value 300 --max-value 900") == printed("""
      id,x,y,value,kind
      "Mill, old",100,100,900,mill
      a,0,0,300,shop
      c,20,0,300,home

      """)

    accept = "quote - --width 10 --height 10 --limit 1000 --accept"
    expect run_command("elsewhere {accept}", input: offer) == no_store()
  })
}
