# Vehicle Message Change Board

An HTTP service that reviews changes to the messages on a car's shared control network.
