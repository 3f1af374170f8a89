# Water on the Move

The sun heats the sea, and some water [evaporates | !melts].
High up, it cools and forms a [cloud | !rainbow]. When clouds
grow heavy, they drop [rain | snow | !sand]. The water may
freeze into a river of ice called a [glacier | !iceberg].
